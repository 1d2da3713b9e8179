// Runs the launcher in README.md under every small memory limit, so that its calls are stopped at
// each point where they can be. test/readme.sh extracts readme.c, and runs this under Valgrind.

#define main readme_main
#include "readme.c"
#undef main

int main(void) {
  namelist_Bounds bounds = {.lower = 1, .upper = 150};
  namelist_Declaration sites = {
      .group = {"g", 1, 0}, .name = {"s", 1, 0}, .shape = {&bounds, 1, 0},
      .element_type = {.kind = namelist_Type_character, .character = 80},
  };

  // The first has its long string written in many slices, so some limits stop just the writing.
  const char *texts[] = {
      "&g s = 150*'ancillaries/global/n320e/orca025/land_sea_mask/vegetation'"
      " s(::13) = 12*'none' /",
      "&g s = 'Perth', 'Darwin' s(151) = 'Hobart' /",
      "",
  };

  for (size_t limit = 1; limit < 24000; limit += 8) {
    for (size_t at = 0; at < sizeof texts / sizeof *texts; at++) {
      launch(texts[at], (namelist_DeclarationSlice){&sites, 1}, limit);
    }
  }

  return readme_main();
}
