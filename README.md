# punch

Tells a recording program when to roll, capture and switch what the musician hears. It's a library for C.
