/* A file's name may be long and have no spaces. */
.danger { overflow-wrap: anywhere; }
