/* A refusal names a screen, which may be 60 characters with no space in it. */
form { overflow-wrap: anywhere }
