# sortplan

A library for a mail center's sorting program, which is written in C. It compiles a sort plan, and
sends each partly legible address to the most precise bin that all of its readings agree on.
