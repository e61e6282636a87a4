# splicer

A TCP server that assembles one complete show from the damaged uploads of two or more encoders.
