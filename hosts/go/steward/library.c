#include "lib/steward_rt.c"
#include "lib/steward_try.c"
