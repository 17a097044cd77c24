// Tests what only a C program shows: threads, the largest records, input that could stop a call, and
// agreement with iconv.
#include <iconv.h>
#include <pthread.h>
#include <stdio.h>
#include <stdlib.h>
#include <string.h>
#include "census.h"

#define EXPECT(condition) \
  do { if (!(condition)) { printf("FAILED, line %d: %s\n", __LINE__, #condition); exit(1); } } while (0)

static census_Bytes bytes_of(const char *text) { return (census_Bytes){(const uint8_t *)text, strlen(text)}; }

static census_U8List list_of(const char *text) { return (census_U8List){(uint8_t *)text, strlen(text), 0}; }

static census_Layout parse(const char *description) {
  census_LayoutOrLayoutError parsed = census_Layout_parse(bytes_of(description));
  EXPECT(parsed.kind == census_LayoutOrLayoutError_ok);
  return parsed.ok;
}

static census_FieldList decode(const census_Layout *layout, census_Bytes record) {
  census_FieldListOrProblem fields = census_Layout_decode(layout, record);
  EXPECT(fields.kind == census_FieldListOrProblem_ok);
  return fields.ok;
}

static void expect_encoded(const census_Layout *layout, census_Bytes record, census_FieldSlice corrections,
                           census_Bytes expected) {
  census_U8ListOrProblem encoded = census_Layout_encode(layout, record, corrections);
  EXPECT(encoded.kind == census_U8ListOrProblem_ok && encoded.ok.size == expected.size);
  EXPECT(!memcmp(encoded.ok.data, expected.data, expected.size));
  census_drop_U8List(&encoded.ok);
}

static void expect_round_trip(const census_Layout *layout, census_Bytes record, size_t field_count) {
  census_FieldList fields = decode(layout, record);
  EXPECT(fields.size == field_count);
  expect_encoded(layout, record, (census_FieldSlice){fields.data, fields.size}, record);
  census_drop_FieldList(&fields);
}

// Checks that the pieces cover the record, and returns how many problems it has.
static size_t count_problems(const census_Layout *layout, census_Bytes record) {
  census_Inspection inspection = census_Layout_inspect(layout, record);
  int64_t end = 0;
  for (size_t i = 0; i < inspection.pieces.size; i++) {
    EXPECT(inspection.pieces.data[i].offset == end && inspection.pieces.data[i].size >= 1);
    end += inspection.pieces.data[i].size;
  }

  EXPECT((size_t)end == record.size);
  size_t count = inspection.problems.size;
  census_drop_Inspection(&inspection);
  return count;
}

static size_t count_hidden(const census_Layout *layout, census_Bytes record) {
  census_Inspection inspection = census_Layout_inspect(layout, record);
  size_t count = 0;
  for (size_t i = 0; i < inspection.pieces.size; i++) {
    count += inspection.pieces.data[i].content.kind == census_Content_hidden;
  }

  census_drop_Inspection(&inspection);
  return count;
}

static census_Field number_field(const char *name, int64_t units, int64_t places) {
  return (census_Field){list_of(name), {.kind = census_Value_number, .number = {units, places}}};
}

static void test_a_rejection_names_its_field_and_reason(void) {
  census_Layout layout = parse("area: packed 99V9");
  census_Bytes record = {(const uint8_t *)"\x12\x5F", 2};
  census_Field correction = number_field("area", 1255, 2);
  census_U8ListOrProblem encoded = census_Layout_encode(&layout, record, (census_FieldSlice){&correction, 1});
  EXPECT(encoded.kind == census_U8ListOrProblem_failed && encoded.failed.kind == census_Problem_bad_value);
  census_BadValue bad = encoded.failed.bad_value;
  EXPECT(bad.reason == census_Misfit_too_precise && bad.field.size == 4 && !memcmp(bad.field.data, "area", 4));
  census_drop_Problem(&encoded.failed);
  census_drop_Layout(&layout);
}

static int is_text(census_Text text, const char *expected) {
  return text.size == strlen(expected) && !memcmp(text.data, expected, text.size);
}

static void expect_rejection(const census_Layout *layout, census_Bytes record, census_Field correction,
                           const char *expected) {
  census_FieldSlice corrections = {&correction, 1};
  census_U8ListOrProblem results[] = {census_Layout_encode(layout, record, corrections),
                                      census_Layout_repair(layout, record, corrections)};
  for (int i = 0; i < 2; i++) {
    EXPECT(results[i].kind == census_U8ListOrProblem_failed);
    census_Text message = census_Problem_message(&results[i].failed);
    EXPECT(is_text(message, expected));
    census_drop_Text(&message);
    census_drop_Problem(&results[i].failed);
  }
}

// Nothing here uses census_TRY, so a call that stopped would abort the test.
static void test_no_correction_stops_the_job(void) {
  census_Layout layout = parse("area: packed 99V9 holder: text 4");
  census_Bytes record = bytes_of("\x12\x5F\xC1\x95\x95\x40");
  int64_t places[] = {-1, 19, INT64_MIN, INT64_MAX};
  for (int i = 0; i < 4; i++) {
    census_Field correction = number_field("area", 1, places[i]);
    expect_rejection(&layout, record, correction, "area: the number's places aren't from 0 to 18");
    census_Text logged = census_Number_to_text(&correction.value.number);
    census_drop_Text(&logged);
  }

  // Latin-1, a character that's cut short, an overlong one, and half of a surrogate pair.
  const char *texts[] = {"Zo\xEB", "Zo\xC3", "\xC1\x81", "\xED\xA0\x80"};
  for (int i = 0; i < 4; i++) {
    census_Field correction = {list_of("holder"), {.kind = census_Value_text, .text = list_of(texts[i])}};
    expect_rejection(&layout, record, correction, "holder: the text isn't UTF-8");
    EXPECT(!census_Number_parse(bytes_of(texts[i])).is_some);
  }

  expect_rejection(&layout, record, number_field("caf\xE9", 1, 0), "caf\xEF\xBF\xBD: the record has no such field");
  expect_round_trip(&layout, record, 2);
  census_drop_Layout(&layout);
}

// Eight bytes could hold each of these, and so can C's int64_t.
static void test_a_binary_number_keeps_to_its_picture(void) {
  census_Layout layout = parse("income: binary S9(18)");
  int64_t outside[] = {INT64_MIN, -1000000000000000000, 1000000000000000000, INT64_MAX};
  for (int i = 0; i < 4; i++) {
    uint8_t bytes[8];
    for (int at = 0; at < 8; at++) bytes[at] = (uint8_t)((uint64_t)outside[i] >> (56 - 8 * at));
    census_Bytes record = {bytes, 8};
    census_FieldList fields = decode(&layout, record);
    EXPECT(fields.data[0].value.kind == census_Value_damaged);
    census_drop_FieldList(&fields);
    expect_round_trip(&layout, record, 1);
    expect_rejection(&layout, record, number_field("income", outside[i], 0), "income: the number has too many digits");
  }

  census_drop_Layout(&layout);
}

// Nothing here uses census_TRY, so a call that stopped would abort the test.
static void test_no_byte_in_a_layout_stops_the_job(void) {
  census_Layout layout = parse("# caf\xE9\na: text 1");
  expect_round_trip(&layout, bytes_of("\xC1"), 1);
  census_drop_Layout(&layout);

  uint8_t description[] = "code_page 273 # note\n k: text 1 refused \"\xC3\x84\" n: zoned S9(2) refused all hex \"FF\""
                          " repeat r up to 2 counted by n { overlay by k { a when \"C\", blank { filler 1 }"
                          " b otherwise { repeat q 2 times { x: packed 9V9 refused 9.9 } } } }";
  for (size_t at = 0; at < sizeof description - 1; at++) {
    uint8_t original = description[at];
    for (int byte = 0; byte < 256; byte++) {
      description[at] = (uint8_t)byte;
      census_LayoutOrLayoutError parsed = census_Layout_parse((census_Bytes){description, sizeof description - 1});
      if (parsed.kind == census_LayoutOrLayoutError_failed) {
        EXPECT(byte != original && parsed.failed.line >= 1 && parsed.failed.message.size > 0);
        census_drop_LayoutError(&parsed.failed);
        continue;
      }

      census_Bytes record = bytes_of("\xC4\xF0\xF1\x01\x2F\x03\x4F");
      census_FieldListOrProblem fields = census_Layout_decode(&parsed.ok, record);
      EXPECT((count_problems(&parsed.ok, record) == 0) == (fields.kind == census_FieldListOrProblem_ok));
      EXPECT(byte != original || fields.kind == census_FieldListOrProblem_ok);
      if (fields.kind == census_FieldListOrProblem_ok) census_drop_FieldList(&fields.ok);
      else census_drop_Problem(&fields.failed);
      census_drop_Layout(&parsed.ok);
    }
    description[at] = original;
  }
}

static void test_a_code_page_agrees_with_iconv(const char *number) {
  char name[16], description[40], ebcdic[0xFF - 0x40], utf8[2 * sizeof ebcdic];
  snprintf(name, sizeof name, "IBM%s", number);
  iconv_t converter = iconv_open("UTF-8", name);
  if (converter == (iconv_t)-1) {
    printf("Skipped: this iconv has no %s.\n", name);
    return;
  }

  for (size_t i = 0; i < sizeof ebcdic; i++) ebcdic[i] = (char)(0x40 + i);
  char *in = ebcdic, *out = utf8;
  size_t in_left = sizeof ebcdic, out_left = sizeof utf8;
  EXPECT(iconv(converter, &in, &in_left, &out, &out_left) == 0);
  iconv_close(converter);

  snprintf(description, sizeof description, "code_page %s all: text %zu", number, sizeof ebcdic);
  census_Layout layout = parse(description);
  census_FieldList fields = decode(&layout, (census_Bytes){(const uint8_t *)ebcdic, sizeof ebcdic});
  census_Value value = fields.data[0].value;
  EXPECT(value.kind == census_Value_text && value.text.size == (size_t)(out - utf8));
  EXPECT(!memcmp(value.text.data, utf8, value.text.size));
  census_drop_FieldList(&fields);
  census_drop_Layout(&layout);
}

enum { largest = census_max_record_size, deepest = 49 };

// Fills a record of the largest size with every byte in turn, sound or not.
static census_Bytes fill_with_every_byte(uint8_t bytes[largest]) {
  for (size_t i = 0; i < largest; i++) bytes[i] = (uint8_t)(i * 7);
  return (census_Bytes){bytes, largest};
}

// Parses `start`, and then blocks as deeply nested as a layout allows. Only the last is `innermost`.
static census_Layout parse_nested(const char *start, const char *outer, const char *innermost) {
  char description[2000];
  strcpy(description, start);
  for (int depth = 1; depth < deepest; depth++) strcat(description, outer);
  strcat(description, innermost);
  for (int depth = 0; depth < deepest; depth++) strcat(description, "}");
  return parse(description);
}

static void test_the_most_groups(void) {
  uint8_t bytes[largest];
  census_Bytes record = fill_with_every_byte(bytes);
  memcpy(bytes, "\x32\x75\x7F", 3);
  census_Layout layout = parse("n: packed 9(5) repeat crops up to 32757 counted by n { ha: packed S9 }");
  expect_round_trip(&layout, record, 32758);
  EXPECT(count_problems(&layout, record) == 0 && count_problems(&layout, (census_Bytes){NULL, 0}) == 1);

  census_Field no_crops = number_field("n", 0, 0);
  expect_encoded(&layout, record, (census_FieldSlice){&no_crops, 1}, (census_Bytes){(const uint8_t *)"\0\0\x0F", 3});
  census_drop_Layout(&layout);
}

static void test_the_most_fields_at_the_deepest_level(void) {
  uint8_t bytes[largest];
  census_Bytes record = fill_with_every_byte(bytes);
  census_Layout layout = parse_nested("", "repeat r 1 times { ", "repeat r 32760 times { a: text 1 ");
  expect_round_trip(&layout, record, 32760);
  EXPECT(count_problems(&layout, record) == 0 && count_problems(&layout, (census_Bytes){bytes, largest - 1}) == 1);
  census_drop_Layout(&layout);
}

static void test_the_most_binary_numbers(void) {
  uint8_t bytes[largest];
  census_Bytes record = fill_with_every_byte(bytes);
  memcpy(bytes, "\x00\x00\x3F\xFA", 4);
  census_Layout layout = parse("n: binary 9(5) repeat herds up to 16378 counted by n { change: binary S9(4) }");
  expect_round_trip(&layout, record, 16379);
  EXPECT(count_problems(&layout, record) == 0);

  census_Field no_herds = number_field("n", 0, 0);
  expect_encoded(&layout, record, (census_FieldSlice){&no_herds, 1}, (census_Bytes){(const uint8_t *)"\0\0\0\0", 4});
  census_drop_Layout(&layout);
}

static void test_the_most_faults(void) {
  uint8_t bytes[largest];
  memset(bytes, 0xE7, largest);
  census_Layout layout = parse("repeat r 16380 times { k: text 1 overlay by k { c when \"C\" { filler 1 } } }");
  EXPECT(count_problems(&layout, (census_Bytes){bytes, largest}) == 16380);
  census_drop_Layout(&layout);
}

// Each has a blank type code and the number 64.
static void test_the_most_hidden_overlays(void) {
  uint8_t bytes[largest];
  for (size_t i = 0; i < largest; i++) bytes[i] = i % 3 == 1 ? 0x00 : 0x40;
  census_Bytes record = {bytes, largest};
  census_Layout layout = parse("repeat r 10920 times { k: text 1"
                               " overlay by k { c when \"C\" { ha: binary 99 } u otherwise { filler 1 } } }");
  EXPECT(count_problems(&layout, record) == 0 && count_hidden(&layout, record) == 10920);
  census_drop_Layout(&layout);
}

// The outermost slot's only figure is in the record's last two bytes.
static void test_a_hidden_figure_at_the_deepest_level(void) {
  uint8_t bytes[largest];
  memset(bytes, 0x40, largest);
  bytes[largest - 2] = 0x00;
  census_Bytes record = {bytes, largest};
  census_Layout layout =
      parse_nested("n: zoned 99 ", "repeat r 1 slots counted by n { ", "repeat r 16379 times { ha: binary 99 ");
  EXPECT(count_problems(&layout, record) == 0 && count_hidden(&layout, record) == 1);
  census_drop_Layout(&layout);
}

static void test_the_most_refusals_keyed_at_the_right(void) {
  uint8_t bytes[largest];
  for (size_t i = 0; i < largest; i++) bytes[i] = i % 2 ? 0xE7 : 0x40;
  census_Layout layout = parse("repeat r 16380 times { workers: zoned 99 refused \"X\" }");
  expect_round_trip(&layout, (census_Bytes){bytes, largest}, 16380);
  census_drop_Layout(&layout);
}

static void *try_the_largest_records(void *unused) {
  test_the_most_groups();
  test_the_most_fields_at_the_deepest_level();
  test_the_most_binary_numbers();
  test_the_most_faults();
  test_the_most_hidden_overlays();
  test_a_hidden_figure_at_the_deepest_level();
  test_the_most_refusals_keyed_at_the_right();
  return unused;
}

// The thread has just the stack that README.md asks for.
static void test_the_largest_records(void) {
  pthread_attr_t attributes;
  pthread_t thread;
  EXPECT(!pthread_attr_init(&attributes) && !pthread_attr_setstacksize(&attributes, 2 << 20));
  EXPECT(!pthread_create(&thread, &attributes, try_the_largest_records, NULL) && !pthread_join(thread, NULL));
  pthread_attr_destroy(&attributes);
}

static void *correct_many_farms(void *layout) {
  for (int i = 0; i < 20000; i++) {
    uint8_t before[] = {0xF1, 0x5C, (uint8_t)i}, after[] = {0xF1, (uint8_t)(i % 9 * 16 + 0xF), (uint8_t)i};
    if (i % 9 == 5) after[1] = 0x5C;  // It's already 5, so it keeps its sign.
    census_Bytes record = {before, 3};
    census_Field correction = number_field("crops[1].ha", i % 9, 0);
    expect_round_trip(layout, record, 2);
    EXPECT(count_problems(layout, record) == 0 && count_problems(layout, bytes_of("\xF3\x5C")) == 2);
    expect_encoded(layout, record, (census_FieldSlice){&correction, 1}, (census_Bytes){after, 3});
  }
  return NULL;
}

static void test_threads_share_a_layout(void) {
  census_Layout layout = parse("n: zoned 9 repeat crops 2 slots counted by n { ha: packed 9 refused 9 }");
  pthread_t threads[4];
  for (int i = 0; i < 4; i++) EXPECT(!pthread_create(&threads[i], NULL, correct_many_farms, &layout));
  for (int i = 0; i < 4; i++) EXPECT(!pthread_join(threads[i], NULL));
  census_drop_Layout(&layout);
}

int main(void) {
  test_a_rejection_names_its_field_and_reason();
  test_no_byte_in_a_layout_stops_the_job();
  test_no_correction_stops_the_job();
  test_a_binary_number_keeps_to_its_picture();
  test_a_code_page_agrees_with_iconv("037");
  test_a_code_page_agrees_with_iconv("273");
  test_a_code_page_agrees_with_iconv("500");
  test_the_largest_records();
  test_threads_share_a_layout();
  return 0;
}
