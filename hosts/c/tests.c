// Tests what only a C caller shows: values crossing into C, threads, damaged texts and real sizes.
// Memory limits are tested in limits.c.

#include "namelist.h"

#include <assert.h>
#include <ctype.h>
#include <pthread.h>
#include <stdio.h>
#include <stdlib.h>
#include <string.h>
#include <time.h>

#define COUNT(array) (sizeof(array) / sizeof *(array))
#define TEXT(literal) {literal, sizeof(literal) - 1, 0}
#define DECLARE(its_group, variable, bounds, rank, ...)                          \
  {.group = TEXT(its_group), .name = TEXT(variable), .shape = {bounds, rank, 0}, \
   .element_type = {__VA_ARGS__}}

// What a launcher passes in beside its text.
typedef struct {
  namelist_DeclarationSlice declared;
  namelist_RepeatingGroupSlice repeating;
} Setup;

// All of an array's declarations, with no group listed as repeating.
#define ALL(array) ((Setup){.declared = {array, COUNT(array)}})

static namelist_Bounds grid[] = {{-1, 2}, {1, 3}};

enum { COUNTS, SINGLE, DOUBLE, WAVE, FLAGS, NAMES };
static const namelist_Declaration small[] = {
    [COUNTS] = DECLARE("g", "n", grid, 2, .kind = namelist_Type_integer64),
    [SINGLE] = DECLARE("g", "x", NULL, 0, .kind = namelist_Type_real32),
    [DOUBLE] = DECLARE("g", "y", NULL, 0, .kind = namelist_Type_real64),
    [WAVE] = DECLARE("g", "z", grid, 1, .kind = namelist_Type_complex64),
    [FLAGS] = DECLARE("g", "t", grid, 1, .kind = namelist_Type_logical),
    [NAMES] = DECLARE("g", "s", grid, 1, .kind = namelist_Type_character, .character = 8),
};

static const char sample[] = "&g n = 12*1, n(2:-1:-2, 2:) = , 2*-5000000000 ! 20\xb0\n"
                             " x = 1.5e3 y = -0d0 z = (1, -2.5), 2*, (nan,inf)\n"
                             " t(0) = .true. F s = 'a''\xb0  ', \"\" /\n";

static namelist_Bytes bytes_of(const char *text) {
  return (namelist_Bytes){(const uint8_t *)text, strlen(text)};
}

static namelist_ReadingOrRefusal parse(namelist_Bytes text, Setup setup) {
  if (setup.repeating.size == 0) return namelist_parse(text, setup.declared);
  return namelist_parse_repeating(text, setup.declared, setup.repeating);
}

static namelist_Reading accepted(namelist_Bytes text, Setup setup) {
  namelist_ReadingOrRefusal result = parse(text, setup);
  assert(result.kind == namelist_ReadingOrRefusal_ok);
  return result.ok;
}

static const namelist_Value *held_value(const namelist_Reading *reading, namelist_IntOrNone held) {
  return held.is_some ? &namelist_Reading_settings(reading).data[held.value].value : NULL;
}

static const namelist_Value *value_at(const namelist_Reading *reading, int variable, size_t offset) {
  return held_value(reading, namelist_Reading_elements(reading, variable).data[offset]);
}

static bool is_same(const namelist_Value *a, const namelist_Value *b) {
  if (!a || !b) return a == b;
  assert(a->kind == b->kind);
  switch (a->kind) {
  case namelist_Value_integer: return a->integer == b->integer;
  case namelist_Value_real: return !memcmp(&a->real, &b->real, sizeof a->real);
  case namelist_Value_pair: return !memcmp(&a->pair, &b->pair, sizeof a->pair);
  case namelist_Value_logical: return a->logical == b->logical;
  default:
    return a->string.size == b->string.size &&
           (a->string.size == 0 || !memcmp(a->string.data, b->string.data, a->string.size));
  }
}

static void check_width(namelist_U8List text) {
  for (size_t at = 0, column = 0; at < text.size; at++) {
    column = text.data[at] == '\n' ? 0 : column + 1;
    assert(column <= 80);
  }
}

static namelist_PositionSlice records_of(const namelist_Reading *reading, namelist_Text group) {
  return namelist_Reading_records(reading, (namelist_Str){group.data, group.size});
}

static void check_same_elements(const namelist_Reading *a, const namelist_Reading *b, size_t variable,
                                size_t record) {
  namelist_IntOrNoneSlice in_a = namelist_Reading_record_elements(a, variable, record);
  namelist_IntOrNoneSlice in_b = namelist_Reading_record_elements(b, variable, record);
  for (size_t at = 0; at < in_a.size; at++) {
    assert(is_same(held_value(a, in_a.data[at]), held_value(b, in_b.data[at])));
  }
}

// Checks that the compact text fits in 80 columns, and gives the same records with the same values.
// Returns its size.
static size_t check_compact(const namelist_Reading *reading, Setup setup) {
  namelist_U8List compact = namelist_Reading_compact(reading);
  check_width(compact);
  size_t size = compact.size;
  namelist_Reading again = accepted((namelist_Bytes){compact.data, size}, setup);
  namelist_drop_U8List(&compact);

  assert(namelist_Reading_overwrites(&again).size == 0);
  for (size_t variable = 0; variable < setup.declared.size; variable++) {
    namelist_Text group = setup.declared.data[variable].group;
    size_t count = records_of(reading, group).size;
    assert(records_of(&again, group).size == count);

    // Record 0 has elements even if its group never appears.
    for (size_t record = 0; record == 0 || record < count; record++) {
      check_same_elements(reading, &again, variable, record);
    }
  }

  namelist_drop_Reading(&again);
  return size;
}

static void test_each_type_reaches_c(void) {
  namelist_Reading reading = accepted(bytes_of(sample), ALL(small));
  int64_t indexes[] = {0, 2};
  namelist_IntOrNone at = namelist_Reading_offset(&reading, COUNTS, (namelist_IntSlice){indexes, 2});
  assert(at.is_some && at.value == 5);
  assert(value_at(&reading, COUNTS, 5)->integer == -5000000000);
  assert(value_at(&reading, SINGLE, 0)->real == 1500);
  assert(value_at(&reading, WAVE, 0)->pair.re == 1 && value_at(&reading, WAVE, 0)->pair.im == -2.5);
  assert(!value_at(&reading, FLAGS, 0) && value_at(&reading, FLAGS, 1)->logical);

  namelist_U8List name = value_at(&reading, NAMES, 0)->string;
  assert(name.size == 3 && !memcmp(name.data, "a'\xb0", 3));
  namelist_drop_Reading(&reading);
}

static void test_reals_agree_with_libc(void) {
  for (int round = 0; round < 20000; round++) {
    char number[64], text[160];
    sprintf(number, "%d.%d%de%d", rand() % 10, rand(), rand(), rand() % 85 - 48);
    sprintf(text, "&g x = %s y = %s /", number, number);
    namelist_Reading reading = accepted(bytes_of(text), ALL(small));
    assert(value_at(&reading, SINGLE, 0)->real == strtof(number, NULL));
    assert(value_at(&reading, DOUBLE, 0)->real == strtod(number, NULL));
    check_compact(&reading, ALL(small));
    namelist_drop_Reading(&reading);
  }
}

// Digits far beyond a type's precision can still decide how a real rounds.
static void test_long_numbers_are_read_exactly(void) {
  static const char *const halves[][2] = {
      {"1.00000000000000011102230246251565404236316680908203125", "1"},
      {"1.00000000000000011102230246251565404236316680908203125", ""},
      {"1.000000059604644775390625", "1"},
      {"0.", "25e1000001"}, {"25", "e-1000001"}, {"1e", "5"}, {"-1e-9", ""}, {"0e9", ""},
  };

  enum { ZEROS = 1000000 };
  static char number[ZEROS + 100], text[3 * sizeof number + 100];
  for (size_t at = 0; at < COUNT(halves); at++) {
    sprintf(number, "%.60s%0*d%.20s", halves[at][0], ZEROS, 0, halves[at][1]);
    sprintf(text, "&g x = %s y = %s n = -%0*d /", number, number, ZEROS, 7);
    namelist_Reading reading = accepted(bytes_of(text), ALL(small));
    assert(value_at(&reading, SINGLE, 0)->real == strtof(number, NULL));
    assert(value_at(&reading, DOUBLE, 0)->real == strtod(number, NULL));
    assert(value_at(&reading, COUNTS, 0)->integer == -7);
    namelist_drop_Reading(&reading);
  }
}

// Whether a position is at one of the text's bytes, or at its end.
static bool is_in_text(namelist_Position position, namelist_Bytes text) {
  int64_t line = 1, column = 1;
  for (size_t at = 0; line != position.line || column != position.column; at++) {
    if (at == text.size) return false;
    bool is_before_lf = at + 1 < text.size && text.data[at + 1] == '\n';
    bool ends_line = text.data[at] == '\n' || (text.data[at] == '\r' && !is_before_lf);
    column = ends_line ? 1 : column + 1;
    line += ends_line;
  }

  return true;
}

// Checks that a text either reads back from its compact form, or is refused at a place in it.
// Returns whether it was read.
static bool check_any_text(namelist_Bytes text, Setup setup) {
  namelist_ReadingOrRefusal result = parse(text, setup);
  if (result.kind == namelist_ReadingOrRefusal_ok) {
    check_compact(&result.ok, setup);
    namelist_drop_Reading(&result.ok);
    return true;
  }

  assert(result.failed.position.is_some && result.failed.message.size > 0);
  assert(is_in_text(result.failed.position.value, text));
  namelist_drop_Refusal(&result.failed);
  return false;
}

static void test_damaged_text_is_read_or_refused(void) {
  static const char damage[] = "&$/!=(),:*'\"+-.019dtn \n\xff";
  int accepted_count = 0;
  for (int round = 0; round < 300000; round++) {
    char text[sizeof sample];
    memcpy(text, sample, sizeof sample);
    for (int left = 1 + rand() % 3; left > 0; left--) {
      text[rand() % (sizeof sample - 1)] = damage[rand() % sizeof damage];  // A 0 cuts it short.
    }

    accepted_count += check_any_text(bytes_of(text), ALL(small));
  }

  assert(accepted_count > 1000);
}

static namelist_Bounds corner[] = {{INT32_MAX - 2, INT32_MAX}, {INT32_MIN, INT32_MIN + 2}};
static namelist_Bounds hollow[] = {{INT32_MIN, INT32_MAX}, {INT32_MIN, INT32_MAX}, {INT32_MAX, INT32_MIN}};
static const namelist_Declaration extreme[] = {
    DECLARE("g", "n", corner, 2, .kind = namelist_Type_integer32),
    DECLARE("g", "x", corner + 1, 1, .kind = namelist_Type_real32),
    DECLARE("g", "t", hollow, 3, .kind = namelist_Type_logical),
    DECLARE("g", "s", corner, 1, .kind = namelist_Type_character, .character = 0),
};

static const char extreme_sample[] =
    "$g n = 9*-2147483648 n(2147483647:2147483645:-2, -2147483648:) = 4*2147483647 $end\n"
    "&g x(-2147483646:-2147483649:-2) = 3.4028235e38, 1e-45, 9223372036854775807*\n"
    " t = , , s(2147483647) = ' ' n(2147483646, -2147483647) = 1, , 2 /\n";

static const char *const pieces[] = {
    "2147483647", "2147483648", "-2147483648", "-2147483649", "4294967296", "72057594037927937",
    "9223372036854775807", "9223372036854775808", "-9223372036854775808", "-9223372036854775809",
    "9223372036854775807*", " 9223372036854775807* ", ":9223372036854775807", ":-9223372036854775808",
    "e2147483648", "d-9223372036854775808", " t(:,:,:) = ", " t(1,1,1) = ", " x(::-1) = ", "-nan",
    "&g ", "&end", "\r\n", "\xef\xbb\xbf", "", "0", "9", ",", ":", "(", "'", " ", "\n", "!", "=", "n",
};

enum { MOST_EDITS = 4, LONGEST_RUN = 5000 };

// Puts something in place of a few bytes, of a number or of nothing. Returns the new size.
static size_t splice(uint8_t *text, size_t size) {
  size_t start = rand() % (size + 1), end = start;
  if (rand() % 3 == 0) {
    for (int left = rand() % 12; left > 0 && end < size; left--) end++;
  } else if (rand() % 2 == 0) {
    while (start > 0 && (isdigit(text[start - 1]) || text[start - 1] == '-')) start--;
    while (end < size && isdigit(text[end])) end++;
  }

  uint8_t added[LONGEST_RUN];
  const char *piece = pieces[rand() % COUNT(pieces)];
  size_t count = strlen(piece);
  memcpy(added, piece, count);
  switch (rand() % 8) {
  case 0:  // A very long number, name, list or gap.
    count = rand() % LONGEST_RUN;
    memset(added, piece[0], count);
    break;
  case 1:  // Any byte at all.
    count = 1;
    added[0] = rand();
    break;
  case 2:  // Another part of the text.
    count = rand() % (size < 40 ? size + 1 : 40);
    memcpy(added, text + rand() % (size - count + 1), count);
    break;
  }

  memmove(text + start + count, text + end, size - end);
  memcpy(text + start, added, count);
  return size - (end - start) + count;
}

// Gives many splices of a text to `check`, which returns whether one was read.
static void check_splices(const char *original, Setup setup, bool check(namelist_Bytes, Setup)) {
  assert(check(bytes_of(original), setup));
  uint8_t *text = malloc(strlen(original) + MOST_EDITS * LONGEST_RUN);
  assert(text);

  int accepted_count = 0;
  for (int round = 0; round < 200000; round++) {
    size_t size = strlen(original);
    memcpy(text, original, size);
    for (int left = 1 + rand() % MOST_EDITS; left > 0; left--) size = splice(text, size);
    accepted_count += check((namelist_Bytes){text, size}, setup);
  }

  assert(accepted_count > 1000);
  free(text);
}

static void test_spliced_text_is_read_or_refused(void) {
  check_splices(sample, ALL(small), check_any_text);
  check_splices(extreme_sample, ALL(extreme), check_any_text);
}

static void *compact_often(void *reading) {
  for (int round = 0; round < 2000; round++) check_compact(reading, ALL(small));
  return NULL;
}

static void test_threads_share_a_reading(void) {
  namelist_Reading reading = accepted(bytes_of(sample), ALL(small));
  pthread_t threads[4];
  for (int at = 0; at < 4; at++) assert(!pthread_create(&threads[at], NULL, compact_often, &reading));
  for (int at = 0; at < 4; at++) assert(!pthread_join(threads[at], NULL));
  namelist_drop_Reading(&reading);
}

static namelist_Bounds globe[] = {{1, 192}, {1, 144}, {1, 70}};
static const namelist_Declaration large[] = {
    DECLARE("g", "q", globe, 3, .kind = namelist_Type_real64),
};
enum { GLOBE_SIZE = 192 * 144 * 70 };

static void test_a_large_field_stays_compact(void) {
  const char *text = "&g q = 1935360*0 q(::3, :, :) = 645120*1 q(:, 72, :) = 13440*2 /";
  namelist_Reading reading = accepted(bytes_of(text), ALL(large));
  assert(check_compact(&reading, ALL(large)) < 500);
  namelist_drop_Reading(&reading);
}

static void test_a_large_field_is_read_in_full(void) {
  char *text = malloc(GLOBE_SIZE * 12), *end = text;
  assert(text);
  end += sprintf(end, "&g q =");
  for (int at = 0; at < GLOBE_SIZE; at++) end += sprintf(end, "%d.5,\n", at);
  sprintf(end, "/");

  namelist_Reading reading = accepted(bytes_of(text), ALL(large));
  free(text);
  for (int at = 0; at < GLOBE_SIZE; at++) assert(value_at(&reading, 0, at)->real == at + 0.5);
  check_compact(&reading, ALL(large));
  namelist_drop_Reading(&reading);
}

// Checks that the compact text of q(1:size) is written in time and reads back. Returns its slices.
static size_t check_written_within(double seconds, int size, const char *text) {
  namelist_Bounds bounds = {1, size};
  const namelist_Declaration series[] = {
      DECLARE("g", "q", &bounds, 1, .kind = namelist_Type_integer32),
  };
  namelist_Reading reading = accepted(bytes_of(text), ALL(series));

  clock_t start = clock();
  namelist_U8List compact = namelist_Reading_compact(&reading);
  double taken = (double)(clock() - start) / CLOCKS_PER_SEC;
  if (taken >= seconds) fprintf(stderr, "%s took %.1f s to write\n", text, taken);
  assert(taken < seconds);

  size_t slices = 0;
  for (size_t at = 0; at < compact.size; at++) slices += compact.data[at] == '=';
  namelist_drop_U8List(&compact);
  check_compact(&reading, ALL(series));
  namelist_drop_Reading(&reading);
  return slices;
}

static void test_two_strides_are_written_quickly(void) {
  check_written_within(2, 2000000, "&g q(::2)=1000000*0 q(::1009)=1983*1 /");
  assert(check_written_within(8, 8000000, "&g q(::2)=4000000*0 q(::2003)=3995*1 /") <= 2100);
}

// Writes an assignment with this stride, from any of its first places to the array's end.
static int write_stride(char *text, int size, int stride) {
  int first = 1 + rand() % stride;
  return sprintf(text, " q(%d::%d)=%d*%d", first, stride, (size - first) / stride + 1, stride);
}

// Half are of the hardest kind: a stride of 2, and an odd one near the square root of the size, which
// leaves many long runs that don't line up. The other strides are of any length.
static void test_any_two_strides_take_time_in_step_with_the_array(void) {
  for (int root = 500, rounds = 64; root <= 2000; root *= 2, rounds /= 4) {
    for (int round = 0, size = root * root; round < rounds; round++) {
      bool is_hard = round % 2 == 0;
      int earlier = is_hard ? 2 : 2 + rand() % (2 << rand() % 10);
      int later = is_hard ? (root / 2 + rand() % root) | 1 : 2 + rand() % (2 << rand() % 17);
      char text[200], *end = text;
      end += sprintf(end, "&g");
      if (rand() % 2 == 0) end += write_stride(end, size, 1);
      end += write_stride(end, size, earlier);
      end += write_stride(end, size, later);
      sprintf(end, " /");
      check_written_within(2e-6 * size, size, text);
    }
  }
}

static void test_a_huge_string_of_any_bytes_is_wrapped(void) {
  enum { SIZE = 20000000 };
  char *text = malloc(SIZE + 20), *end = text;
  assert(text);
  end += sprintf(end, "&g s = \"");
  for (int at = 0; at < SIZE; at++) {
    char byte = rand();
    *end++ = byte == '"' || rand() % 4 == 0 ? '\'' : byte;
  }

  end += sprintf(end, "\" /");
  const namelist_Declaration huge[] = {
      DECLARE("g", "s", NULL, 0, .kind = namelist_Type_character, .character = SIZE),
  };

  assert(check_any_text((namelist_Bytes){(const uint8_t *)text, end - text}, ALL(huge)));
  free(text);
}

// A rank is either refused, or goes through every call that recurses on it.
static void check_rank(size_t rank) {
  namelist_Bounds *shape = malloc((rank + 1) * sizeof *shape);
  int64_t *indexes = malloc((rank + 1) * sizeof *indexes);
  assert(shape && indexes);
  for (size_t at = 0; at < rank; at++) {
    shape[at] = (namelist_Bounds){1, 1};
    indexes[at] = 1;
  }

  const namelist_Declaration deep[] = {
      DECLARE("g", "q", shape, rank, .kind = namelist_Type_integer32),
  };
  namelist_ReadingOrRefusal result = parse(bytes_of("&g q = 7 /"), ALL(deep));
  if (rank <= 15) {
    assert(result.kind == namelist_ReadingOrRefusal_ok && value_at(&result.ok, 0, 0)->integer == 7);
    assert(namelist_Reading_offset(&result.ok, 0, (namelist_IntSlice){indexes, rank}).is_some);
    check_compact(&result.ok, ALL(deep));
    namelist_drop_Reading(&result.ok);
  } else {
    assert(result.kind != namelist_ReadingOrRefusal_ok);
    assert(result.failed.problem == namelist_Problem_bad_declaration && !result.failed.position.is_some);
    namelist_drop_Refusal(&result.failed);
  }

  free(shape);
  free(indexes);
}

static void test_no_rank_crashes_the_caller(void) {
  for (size_t rank = 10000000; rank > 20; rank /= 10) check_rank(rank);
  for (size_t rank = 0; rank <= 20; rank++) check_rank(rank);
}

static namelist_Bounds levels[] = {{1, 4}};

enum { DT, ITEM, NAME, GRID, LEV, TOP };
static const namelist_Declaration requests[] = {
    [DT] = DECLARE("run", "dt", NULL, 0, .kind = namelist_Type_integer32),
    [ITEM] = DECLARE("req", "item", NULL, 0, .kind = namelist_Type_integer32),
    [NAME] = DECLARE("domain", "name", NULL, 0, .kind = namelist_Type_character, .character = 8),
    [GRID] = DECLARE("domain", "grid", NULL, 0, .kind = namelist_Type_integer32),
    [LEV] = DECLARE("domain", "lev", levels, 1, .kind = namelist_Type_integer32),
    [TOP] = DECLARE("domain", "top", NULL, 0, .kind = namelist_Type_real64),
};

static namelist_Text domain_keys[] = {TEXT("name"), TEXT("grid")};

// Lists two groups of `requests` as repeating. The setup lasts as long as `list` does.
static Setup list_requests(namelist_RepeatingGroup list[2], int64_t most_domains) {
  list[0] = (namelist_RepeatingGroup){.group = TEXT("req"), .limit = 3, .keys = {NULL, 0, 0}};
  list[1] = (namelist_RepeatingGroup){
      .group = TEXT("domain"), .limit = most_domains, .keys = {domain_keys, COUNT(domain_keys), 0}};
  return (Setup){.declared = {requests, COUNT(requests)}, .repeating = {list, 2}};
}

static void test_many_records_are_amended_quickly(void) {
  enum { RECORDS = 100000, LIMIT = 2000000000 };
  char *text = malloc(RECORDS * 100), *end = text;
  assert(text);
  for (int n = 1; n <= RECORDS; n++) end += sprintf(end, "&domain name='A', grid=%d, lev=4*1 /\n", n);
  for (int n = 1; n <= RECORDS; n++) {
    end += sprintf(end, "&domain lev(2)=%d, grid=%d, name='A' /\n", n, n);
  }

  namelist_RepeatingGroup list[2];
  Setup setup = list_requests(list, LIMIT);
  clock_t start = clock();
  namelist_Reading reading = accepted(bytes_of(text), setup);
  free(text);
  check_compact(&reading, setup);
  assert(clock() - start < 10 * CLOCKS_PER_SEC);

  namelist_PositionSlice records = records_of(&reading, requests[LEV].group);
  assert(records.size == RECORDS && records.data[RECORDS - 1].line == RECORDS);
  assert(namelist_Reading_overwrites(&reading).size == 3 * RECORDS);

  namelist_IntOrNoneSlice last = namelist_Reading_record_elements(&reading, LEV, RECORDS - 1);
  for (int at = 0; at < 4; at++) {
    assert(last.data[at].is_some);
    namelist_Setting setting = namelist_Reading_settings(&reading).data[last.data[at].value];
    assert(setting.value.integer == (at == 1 ? RECORDS : 1));
    assert(setting.position.line == (at == 1 ? 2 * RECORDS : RECORDS));
  }

  namelist_drop_Reading(&reading);
}

static void drop_result(namelist_ReadingOrRefusal *result) {
  if (result->kind == namelist_ReadingOrRefusal_ok) {
    namelist_drop_Reading(&result->ok);
  } else {
    namelist_drop_Refusal(&result->failed);
  }
}

static bool is_about_records(namelist_Problem problem) {
  return problem == namelist_Problem_unset_key || problem == namelist_Problem_too_many_records;
}

// A list only adds its own two kinds of refusal. Returns whether the text was read.
static bool check_any_records(namelist_Bytes text, Setup setup) {
  namelist_ReadingOrRefusal listed = parse(text, setup);
  namelist_ReadingOrRefusal merged = namelist_parse(text, setup.declared);
  bool is_read = listed.kind == namelist_ReadingOrRefusal_ok;
  if (is_read) {
    assert(merged.kind == namelist_ReadingOrRefusal_ok);
    check_compact(&listed.ok, setup);
  } else if (is_about_records(listed.failed.problem)) {
    assert(listed.failed.position.is_some && is_in_text(listed.failed.position.value, text));
  } else {
    assert(merged.kind == listed.kind && merged.failed.problem == listed.failed.problem);
    assert(merged.failed.position.value.line == listed.failed.position.value.line);
    assert(merged.failed.position.value.column == listed.failed.position.value.column);
  }

  drop_result(&listed);
  drop_result(&merged);
  return is_read;
}

static void test_spliced_records_are_read_or_refused(void) {
  static const char original[] = "&req item=1 / &domain name='P', grid=1, lev=850,500,250 /\n"
                                 "&run dt=600 /\n$REQ $end\n&domain name='p' grid=1 top=1d3 /\n"
                                 "&req item=1 /\n&domain lev=,,200, name='P ', grid=+01 /\n";
  namelist_RepeatingGroup list[2];
  check_splices(original, list_requests(list, 2), check_any_records);
}

int main(void) {
  test_each_type_reaches_c();
  test_reals_agree_with_libc();
  test_long_numbers_are_read_exactly();
  test_damaged_text_is_read_or_refused();
  test_spliced_text_is_read_or_refused();
  test_threads_share_a_reading();
  test_a_large_field_stays_compact();
  test_a_large_field_is_read_in_full();
  test_two_strides_are_written_quickly();
  test_any_two_strides_take_time_in_step_with_the_array();
  test_a_huge_string_of_any_bytes_is_wrapped();
  test_no_rank_crashes_the_caller();
  test_many_records_are_amended_quickly();
  test_spliced_records_are_read_or_refused();
}
