// Reads Fortran namelist text, and says which assignment set each array element.
