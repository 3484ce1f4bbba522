#include "lib/steward.h"

// The header defines these as macros for themselves, which cgo resolves differently in each file.
#undef steward_Str
#undef steward_Text
#undef steward_IntList
#undef steward_DebtList
#undef steward_StatementList
