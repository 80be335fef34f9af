#include "lib/fares_rt.c"
#include "lib/fares_try.c"
