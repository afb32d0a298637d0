# City Under the Dunes

A game server in which players uncover a buried city by steering dunes with fences.
