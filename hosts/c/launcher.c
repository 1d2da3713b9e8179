// A small launcher. It reads a namelist from standard input, and prints each element with its record
// and source line, the assignments that were overwritten, and the compact text.

#include "namelist.h"

#include <inttypes.h>
#include <stdio.h>
#include <stdlib.h>

#define COUNT(array) (sizeof(array) / sizeof *(array))
// A capacity of 0 tells the library that the memory is ours.
#define TEXT(literal) {literal, sizeof(literal) - 1, 0}
#define LIST(array) {array, COUNT(array), 0}
#define SCALAR {NULL, 0, 0}

static namelist_Bounds levels_by_tiles[] = {{.lower = 0, .upper = 2}, {.lower = 1, .upper = 2}};
static namelist_Bounds sites[] = {{.lower = 1, .upper = 3}};
static namelist_Bounds levels[] = {{.lower = 1, .upper = 4}};

static const namelist_Declaration declarations[] = {
    {.group = TEXT("physics"), .name = TEXT("dt"), .shape = SCALAR,
     .element_type = {.kind = namelist_Type_integer32}},
    {.group = TEXT("physics"), .name = TEXT("drag"), .shape = LIST(levels_by_tiles),
     .element_type = {.kind = namelist_Type_real64}},
    {.group = TEXT("output"), .name = TEXT("sites"), .shape = LIST(sites),
     .element_type = {.kind = namelist_Type_character, .character = 16}},
    {.group = TEXT("output"), .name = TEXT("hourly"), .shape = LIST(sites),
     .element_type = {.kind = namelist_Type_logical}},
    {.group = TEXT("domain"), .name = TEXT("name"), .shape = SCALAR,
     .element_type = {.kind = namelist_Type_character, .character = 8}},
    {.group = TEXT("domain"), .name = TEXT("lev"), .shape = LIST(levels),
     .element_type = {.kind = namelist_Type_integer32}},
};

// Each domain is a record, and a later copy that has the same name amends it.
static namelist_Text domain_keys[] = {TEXT("name")};
static const namelist_RepeatingGroup repeating[] = {
    {.group = TEXT("domain"), .limit = 100, .keys = LIST(domain_keys)},
};

// Returns NULL if the input can't be read.
static uint8_t *read_input(size_t *size) {
  uint8_t *text = NULL;
  *size = 0;
  for (size_t capacity = 4096;; capacity *= 2) {
    uint8_t *grown = realloc(text, capacity);
    if (!grown) break;
    text = grown;
    *size += fread(text + *size, 1, capacity - *size, stdin);
    if (ferror(stdin)) break;
    if (feof(stdin)) return text;
  }

  free(text);
  return NULL;
}

// Fifteen digits show 0.1 as it was written, but some doubles need up to seventeen.
static void print_real(double number) {
  char text[32];
  for (int digits = 15; digits <= 17; digits++) {
    snprintf(text, sizeof text, "%.*g", digits, number);
    if (strtod(text, NULL) == number) break;
  }

  fputs(text, stdout);
}

static void print_value(const namelist_Value *value) {
  switch (value->kind) {
  case namelist_Value_integer: printf("%" PRId64, value->integer); break;
  case namelist_Value_real: print_real(value->real); break;
  case namelist_Value_pair:
    putchar('(');
    print_real(value->pair.re);
    putchar(',');
    print_real(value->pair.im);
    putchar(')');
    break;
  case namelist_Value_logical: putchar(value->logical ? 'T' : 'F'); break;
  case namelist_Value_string:
    for (size_t at = 0; at < value->string.size; at++) putchar(value->string.data[at]);
    break;
  }
}

static void print_record_name(size_t variable, size_t record) {
  namelist_Text group = declarations[variable].group;
  printf("%.*s record %zu: ", (int)group.size, group.data, record);
}

static void print_elements(const namelist_Reading *reading, size_t variable, size_t record) {
  namelist_SettingSlice settings = namelist_Reading_settings(reading);
  namelist_IntOrNoneSlice elements = namelist_Reading_record_elements(reading, variable, record);
  for (size_t offset = 0; offset < elements.size; offset++) {
    if (!elements.data[offset].is_some) continue;  // The model keeps its own default.

    const namelist_Setting *setting = &settings.data[elements.data[offset].value];
    namelist_Text name = namelist_Reading_element_name(reading, variable, offset);
    print_record_name(variable, record);
    printf("%.*s = ", (int)name.size, name.data);
    print_value(&setting->value);
    printf(" from line %" PRId64 "\n", setting->position.line);
    namelist_drop_Text(&name);
  }
}

static void print_variable(const namelist_Reading *reading, size_t variable) {
  namelist_Text group = declarations[variable].group;
  size_t count = namelist_Reading_records(reading, (namelist_Str){group.data, group.size}).size;
  for (size_t record = 0; record < count; record++) print_elements(reading, variable, record);
}

static void print_overwrites(const namelist_Reading *reading) {
  namelist_AssignmentSlice assignments = namelist_Reading_assignments(reading);
  namelist_OverwriteSlice overwrites = namelist_Reading_overwrites(reading);
  for (size_t at = 0; at < overwrites.size; at++) {
    namelist_Overwrite overwrite = overwrites.data[at];
    namelist_Assignment earlier = assignments.data[overwrite.earlier];
    namelist_Assignment later = assignments.data[overwrite.later];
    namelist_Text first =
        namelist_Reading_element_name(reading, later.variable, overwrite.first_offset);
    print_record_name(later.variable, later.record);
    printf("line %" PRId64 " overwrote %" PRId64 " of the %" PRId64 " set by line %" PRId64
           ", starting at %.*s\n",
           later.position.line, overwrite.element_count, earlier.set_count, earlier.position.line,
           (int)first.size, first.data);
    namelist_drop_Text(&first);
  }
}

static void print_compact(const namelist_Reading *reading) {
  namelist_U8List compact = namelist_Reading_compact(reading);
  if (compact.size > 0) fwrite(compact.data, 1, compact.size, stdout);
  namelist_drop_U8List(&compact);
}

static void print_refusal(const namelist_Refusal *refusal) {
  if (refusal->position.is_some) {
    namelist_Position position = refusal->position.value;
    fprintf(stderr, "line %" PRId64 ", col %" PRId64 ": ", position.line, position.column);
  }

  fprintf(stderr, "%.*s\n", (int)refusal->message.size, refusal->message.data);
}

int main(void) {
  size_t size;
  uint8_t *text = read_input(&size);
  if (!text) {
    perror("can't read the namelist");
    return 2;
  }

  namelist_ReadingOrRefusal result = namelist_parse_repeating(
      (namelist_Bytes){text, size}, (namelist_DeclarationSlice){declarations, COUNT(declarations)},
      (namelist_RepeatingGroupSlice){repeating, COUNT(repeating)});
  free(text);
  if (result.kind == namelist_ReadingOrRefusal_failed) {
    print_refusal(&result.failed);
    namelist_drop_Refusal(&result.failed);
    return 1;
  }

  for (size_t variable = 0; variable < COUNT(declarations); variable++) {
    print_variable(&result.ok, variable);
  }

  print_overwrites(&result.ok);
  print_compact(&result.ok);
  namelist_drop_Reading(&result.ok);
  if (fflush(stdout) != 0 || ferror(stdout)) {
    perror("can't write the report");
    return 2;
  }

  return 0;
}
