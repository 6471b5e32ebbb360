# The Room That Makes Toast

Turns a household log of burnt-toast smells into a circus poster.
