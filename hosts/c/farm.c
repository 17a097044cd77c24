// Prints, corrects, inspects or repairs one farm's record.
//
//     farm LAYOUT RECORD                            prints its values
//     farm LAYOUT RECORD NAME=VALUE ...             writes the corrected record to standard output
//     farm --inspect LAYOUT RECORD                  prints its pieces and problems, and exits with 1
//                                                   if there's a problem
//     farm --repair LAYOUT RECORD NAME=VALUE ...    writes the repaired record to standard output
//
// A VALUE is blank, refused, a number, or text: and then the text.
#include <stdarg.h>
#include <stdbool.h>
#include <stdio.h>
#include <stdlib.h>
#include <string.h>
#include "census.h"

// The library's text has no zero byte after it, so it's printed by "%.*s".
#define TEXT(text) (int)(text).size, (const char *)(text).data

__attribute__((noreturn, format(printf, 1, 2))) static void die(const char *format, ...) {
  va_list args;
  va_start(args, format);
  vfprintf(stderr, format, args);
  va_end(args);
  fputc('\n', stderr);
  exit(1);
}

static void die_of(const census_Problem *problem) {
  census_Text message = census_Problem_message(problem);
  die("%.*s", TEXT(message));
}

static uint8_t *read_file(const char *path, size_t *size) {
  FILE *file = fopen(path, "rb");
  uint8_t *bytes = NULL;
  for (*size = 0; file && !feof(file) && !ferror(file);) {
    size_t room = *size + 4096;
    if (!(bytes = realloc(bytes, *size + room))) die("out of memory");
    *size += fread(bytes + *size, 1, room, file);
  }
  if (!file || ferror(file)) die("can't read %s", path);
  fclose(file);
  return bytes;
}

static census_Layout load_layout(const char *path) {
  size_t size;
  uint8_t *description = read_file(path, &size);
  census_LayoutOrLayoutError parsed = census_Layout_parse((census_Bytes){description, size});
  free(description);
  if (parsed.kind == census_LayoutOrLayoutError_failed) {
    census_LayoutError error = parsed.failed;
    die("%s:%ld:%ld: %.*s", path, (long)error.line, (long)error.column, TEXT(error.message));
  }
  return parsed.ok;
}

static void print_hex(const uint8_t *bytes, size_t size) {
  for (size_t i = 0; i < size; i++) printf("%02X", bytes[i]);
}

static void print_field(const census_Field *field) {
  const census_Value *value = &field->value;
  printf("%.*s=", TEXT(field->name));
  switch (value->kind) {
    case census_Value_blank: printf("blank"); break;
    case census_Value_refused: printf("refused"); break;
    case census_Value_text: printf("text:%.*s", TEXT(value->text)); break;
    case census_Value_number: {
      census_Text digits = census_Number_to_text(&value->number);
      printf("%.*s", TEXT(digits));
      census_drop_Text(&digits);
      break;
    }
    case census_Value_damaged:
      printf("damaged:");
      print_hex(value->damaged.data, value->damaged.size);
      break;
  }
  putchar('\n');
}

static void print_record(const census_Layout *layout, census_Bytes record) {
  census_FieldListOrProblem fields = census_Layout_decode(layout, record);
  if (fields.kind == census_FieldListOrProblem_failed) die_of(&fields.failed);
  for (size_t i = 0; i < fields.ok.size; i++) print_field(&fields.ok.data[i]);
  census_drop_FieldList(&fields.ok);
}

static void print_piece(const census_Piece *piece, census_Bytes record) {
  const census_Content *content = &piece->content;
  printf("%ld+%ld ", (long)piece->offset, (long)piece->size);
  switch (content->kind) {
    case census_Content_answer: printf("answer "); print_field(&content->answer); return;
    case census_Content_doubtful: printf("doubtful "); print_field(&content->doubtful); return;
    case census_Content_filler: puts("filler"); return;
    case census_Content_unused: printf("unused %.*s", TEXT(content->unused)); break;
    case census_Content_hidden: printf("hidden %.*s", TEXT(content->hidden)); break;
    case census_Content_unread:
      printf("unread");
      if (content->unread.is_some) printf(" %.*s", TEXT(content->unread.value));
      break;
  }
  printf(" hex:");
  print_hex(record.data + piece->offset, (size_t)piece->size);
  putchar('\n');
}

// Returns whether the record has a problem.
static bool inspect_record(const census_Layout *layout, census_Bytes record) {
  census_Inspection inspection = census_Layout_inspect(layout, record);
  for (size_t i = 0; i < inspection.pieces.size; i++) print_piece(&inspection.pieces.data[i], record);
  for (size_t i = 0; i < inspection.problems.size; i++) {
    census_Text message = census_Problem_message(&inspection.problems.data[i]);
    printf("problem: %.*s\n", TEXT(message));
    census_drop_Text(&message);
  }

  bool has_problem = inspection.problems.size > 0;
  census_drop_Inspection(&inspection);
  return has_problem;
}

static census_Value parse_value(char *text) {
  if (!strcmp(text, "blank")) return (census_Value){.kind = census_Value_blank};
  if (!strcmp(text, "refused")) return (census_Value){.kind = census_Value_refused};
  if (!strncmp(text, "text:", 5)) {
    return (census_Value){.kind = census_Value_text, .text = {(uint8_t *)text + 5, strlen(text + 5), 0}};
  }

  census_NumberOrNone number = census_Number_parse((census_Bytes){(uint8_t *)text, strlen(text)});
  if (!number.is_some) die("%s isn't blank, refused, a number or text:...", text);
  return (census_Value){.kind = census_Value_number, .number = number.value};
}

static census_Field parse_correction(char *arg) {
  char *equals = strchr(arg, '=');
  if (!equals) die("%s isn't NAME=VALUE", arg);
  census_U8List name = {(uint8_t *)arg, (size_t)(equals - arg), 0};
  return (census_Field){.name = name, .value = parse_value(equals + 1)};
}

static void correct_record(const census_Layout *layout, census_Bytes record, char **args, size_t count,
                           bool repairs) {
  census_Field *corrections = calloc(count, sizeof *corrections);
  if (!corrections) die("out of memory");
  for (size_t i = 0; i < count; i++) corrections[i] = parse_correction(args[i]);

  census_FieldSlice given = {corrections, count};
  census_U8ListOrProblem corrected =
      repairs ? census_Layout_repair(layout, record, given) : census_Layout_encode(layout, record, given);
  free(corrections);
  if (corrected.kind == census_U8ListOrProblem_failed) die_of(&corrected.failed);
  fwrite(corrected.ok.data, 1, corrected.ok.size, stdout);
  census_drop_U8List(&corrected.ok);
}

int main(int argc, char **argv) {
  bool inspects = argc > 1 && !strcmp(argv[1], "--inspect");
  bool repairs = argc > 1 && !strcmp(argv[1], "--repair");
  if (inspects || repairs) argc--, argv++;
  if (argc < (repairs ? 4 : 3) || (inspects && argc > 3)) {
    die("usage: farm LAYOUT RECORD [NAME=VALUE ...]\n"
        "       farm --inspect LAYOUT RECORD\n"
        "       farm --repair LAYOUT RECORD NAME=VALUE ...");
  }

  census_Layout layout = load_layout(argv[1]);
  size_t size;
  uint8_t *bytes = read_file(argv[2], &size);
  census_Bytes record = {bytes, size};
  bool has_problem = false;
  if (inspects) has_problem = inspect_record(&layout, record);
  else if (argc == 3) print_record(&layout, record);
  else correct_record(&layout, record, argv + 3, (size_t)argc - 3, repairs);

  free(bytes);
  census_drop_Layout(&layout);
  if (fflush(stdout) || ferror(stdout)) die("can't write the output");
  return has_problem ? 1 : 0;
}
