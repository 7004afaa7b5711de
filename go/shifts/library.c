#include "lib/shifts_rt.c"
#include "lib/shifts_try.c"
