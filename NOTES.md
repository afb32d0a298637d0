# Notes

## Open questions
- The spec doesn't say what follows the last discovery. Since no discovery may be erased, the city
  stays as it is, and the dunes go on. A new city takes a new data folder.
- It doesn't say who may play. Anyone who can reach the port can join, and nothing is encrypted.

## Rules that must always hold
1. Sand is only moved. The desert's total never changes.
2. Every inscription is true.
3. The atlas never rules out the place where a building really is.
4. A discovery is never erased, by the sand or by a restart.
5. Nobody is trapped underground.
6. A forecast comes true, unless somebody plants or pulls a fence in the meantime.
