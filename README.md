# fbcon
A Stet package that turns a grid of character cells into pixels, for a terminal on a framebuffer.
