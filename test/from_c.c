// Tests what only a C caller can show: its own memory, threads, and tables of real size.
#include <math.h>
#include <pthread.h>
#include <stdio.h>
#include <stdlib.h>
#include <string.h>

#include "aerotable.h"

#define CHECK(condition)                                              \
  do {                                                                \
    if (!(condition)) {                                               \
      fprintf(stderr, "%s:%d: %s\n", __FILE__, __LINE__, #condition); \
      exit(1);                                                        \
    }                                                                 \
  } while (0)

static aerotable_TableOrBadTable make(const aerotable_AxisSpec *axes, size_t rank,
                                      const double *values, size_t size, int64_t first) {
  return aerotable_Table_new((aerotable_AxisSpecSlice){axes, rank},
                             (aerotable_F64Slice){values, size}, first);
}

static aerotable_U32OrBadBatch lookup(const aerotable_Table *table, const double *points,
                                      size_t size, aerotable_Reading *readings, size_t count,
                                      double *slopes) {
  return aerotable_Table_lookup(table, (aerotable_F64Slice){points, size},
                                (aerotable_MutableReadingSlice){readings, count},
                                (aerotable_MutableF64Slice){slopes, slopes ? size : 0});
}

static aerotable_U32OrBadBatch solve(const aerotable_Table *table, int64_t along,
                                     const double *points, size_t size, const double *wanted,
                                     aerotable_Solution *solutions, size_t count) {
  return aerotable_Table_solve(table, along, (aerotable_F64Slice){points, size},
                               (aerotable_F64Slice){wanted, count},
                               (aerotable_MutableSolutionSlice){solutions, count});
}

static aerotable_U32OrBadBatch list(const aerotable_Table *table, int64_t along, const double *points,
                                    size_t size, const double *wanted,
                                    const aerotable_Interval *ranges, aerotable_Tally *tallies,
                                    size_t count, aerotable_Answer *answers, size_t room) {
  return aerotable_Table_list_answers(
      table, along, (aerotable_F64Slice){points, size}, (aerotable_F64Slice){wanted, count},
      (aerotable_IntervalSlice){ranges, count}, room, (aerotable_MutableTallySlice){tallies, count},
      (aerotable_MutableAnswerSlice){answers, count * room});
}

static int is_ok(aerotable_U32OrBadBatch result, uint32_t flags) {
  return result.kind == aerotable_U32OrBadBatch_ok && result.ok == flags;
}

static int is_bad(aerotable_U32OrBadBatch result, aerotable_BadBatch reason) {
  return result.kind == aerotable_U32OrBadBatch_failed && result.failed == reason;
}

static void test_the_table_is_copied_and_results_may_start_as_garbage(void) {
  double xs[] = {0, 1, 3}, values[] = {5, NAN, 7, NAN, -0.0};
  aerotable_AxisSpec axis = {.points = {xs, 3}, .stride = -2};
  aerotable_TableOrBadTable made = make(&axis, 1, values, 5, 4);
  CHECK(made.kind == aerotable_TableOrBadTable_ok);
  memset(xs, 0xff, sizeof xs);
  memset(values, 0xff, sizeof values);

  const double points[] = {0, 2, 4};
  aerotable_Reading readings[3];
  double slopes[3];
  memset(readings, 0xff, sizeof readings);
  CHECK(is_ok(lookup(&made.ok, points, 3, readings, 3, slopes), aerotable_refused));
  CHECK(readings[0].value == 0 && signbit(readings[0].value) && readings[0].flags == 0);
  CHECK(readings[1].value == 6 && slopes[1] == -1 && readings[1].flags == 0);
  CHECK(isnan(readings[2].value) && readings[2].flags == aerotable_refused);  // A zeroed edge.

  aerotable_Solution found;
  memset(&found, 0xff, sizeof found);
  CHECK(is_ok(solve(&made.ok, 0, points, 1, (double[]){5.25}, &found, 1), aerotable_several));
  CHECK(found.lowest == 0.75 && found.highest == 2.75);

  const aerotable_Interval range = {.low = -INFINITY, .high = INFINITY};
  const uint32_t too_many = aerotable_several | aerotable_truncated;
  aerotable_Tally tally;
  aerotable_Answer answers[3], untouched;
  memset(&tally, 0xff, sizeof tally);
  memset(answers, 0xff, sizeof answers);
  memset(&untouched, 0xff, sizeof untouched);
  CHECK(is_ok(list(&made.ok, 0, points, 1, (double[]){5.25}, &range, &tally, 1, answers + 1, 1), too_many));
  CHECK(tally.count == 2 && answers[1].first == 0.75 && answers[1].last == 0.75);
  CHECK(answers[1].shape == aerotable_rises && answers[1].flags == 0);
  CHECK(!memcmp(&answers[0], &untouched, sizeof untouched) && !memcmp(&answers[2], &untouched, sizeof untouched));
  CHECK(is_ok(list(&made.ok, 0, points, 1, (double[]){5.25}, &range, &tally, 1, NULL, 0), too_many));
  CHECK(is_ok(list(&made.ok, 0, NULL, 0, NULL, NULL, NULL, 0, NULL, 5), 0));

  CHECK(is_ok(lookup(&made.ok, NULL, 0, NULL, 0, NULL), 0));
  CHECK(is_bad(lookup(&made.ok, points, 2, readings, 3, NULL), aerotable_BadBatch_wrong_points_size));
  CHECK(is_bad(solve(&made.ok, -1, points, 1, points, &found, 1), aerotable_BadBatch_no_such_axis));
  aerotable_drop_Table(&made.ok);
}

static void test_bad_tables_are_reported(void) {
  const double xs[] = {0, 1, 1}, values[] = {1, 2, 3};
  aerotable_AxisSpec axis = {.points = {xs, 3}, .stride = 1};
  aerotable_TableOrBadTable made = make(&axis, 1, values, 3, 0);
  CHECK(made.kind == aerotable_TableOrBadTable_failed);
  CHECK(made.failed.kind == aerotable_BadTable_bad_point && made.failed.bad_point.point == 2);

  // A stride in bytes is the likeliest mistake.
  axis = (aerotable_AxisSpec){.points = {xs, 2}, .stride = sizeof(double)};
  made = make(&axis, 1, values, 3, 0);
  CHECK(made.kind == aerotable_TableOrBadTable_failed);
  aerotable_Text message = aerotable_BadTable_message(&made.failed);
  const char expected[] = "the strides lead outside the values";
  CHECK(message.size == strlen(expected) && !memcmp(message.data, expected, message.size));
  aerotable_drop_Text(&message);
}

static void test_a_floor_holds_up_an_extension(void) {
  const double speeds[] = {20, 30, 40}, drags[] = {1, 2, 4}, points[] = {0, 15, 50, 25};
  const aerotable_AxisSpec axis = {.points = {speeds, 3}, .stride = 1, .edge = aerotable_Edge_extend};
  const aerotable_AxisSpecSlice axes = {&axis, 1};
  const aerotable_F64Slice values = {drags, 3};
  aerotable_TableOrBadTable made = aerotable_Table_new_with_floor(axes, values, 0, 0);
  CHECK(made.kind == aerotable_TableOrBadTable_ok);

  const uint32_t both = aerotable_extended | aerotable_floored;
  aerotable_Reading readings[4];
  double slopes[4];
  CHECK(is_ok(lookup(&made.ok, points, 4, readings, 4, slopes), both));
  CHECK(readings[0].value == 0 && readings[0].flags == both && slopes[0] == 0);
  CHECK(readings[1].value == 0.5 && readings[1].flags == aerotable_extended && slopes[1] == 0.1);
  aerotable_drop_Table(&made.ok);

  made = aerotable_Table_new_with_floor(axes, values, 0, NAN);
  CHECK(made.kind == aerotable_TableOrBadTable_failed && made.failed.kind == aerotable_BadTable_bad_floor);
  made = aerotable_Table_new_with_floor(axes, values, 0, 1.5);
  CHECK(made.kind == aerotable_TableOrBadTable_failed);
  CHECK(made.failed.kind == aerotable_BadTable_below_floor && made.failed.below_floor == 0);
}

// The large table has a million values of a formula that both kinds of curve reproduce.
enum { RANK = 6, SIDE = 10, VALUES = 1000000, THREADS = 4, BATCH = 5000 };

static double formula(const double *x) { return x[0] * x[1] + 2 * x[2] - x[3] * x[4] + 3 * x[5]; }

static void *query_large_table(void *table) {
  double *points = malloc(BATCH * RANK * sizeof *points), *wanted = malloc(BATCH * sizeof *wanted);
  double *slopes = malloc(BATCH * RANK * sizeof *slopes);
  aerotable_Reading *readings = malloc(BATCH * sizeof *readings);
  aerotable_Solution *solutions = malloc(BATCH * sizeof *solutions);
  static unsigned next_seed;
  unsigned seed = __atomic_add_fetch(&next_seed, 1, __ATOMIC_RELAXED);
  for (int i = 0; i < BATCH * RANK; i++) points[i] = 0.001 + 80.99 * rand_r(&seed) / RAND_MAX;

  CHECK(is_ok(lookup(table, points, BATCH * RANK, readings, BATCH, slopes), 0));
  for (int i = 0; i < BATCH; i++) {
    const double *x = points + i * RANK, expected[RANK] = {x[1], x[0], 2, -x[4], -x[3], 3};
    wanted[i] = formula(x);
    CHECK(fabs(readings[i].value - wanted[i]) < 1e-10);
    for (int k = 0; k < RANK; k++) CHECK(fabs(slopes[i * RANK + k] - expected[k]) < 1e-10);
  }

  CHECK(is_ok(solve(table, 2, points, BATCH * RANK, wanted, solutions, BATCH), 0));
  for (int i = 0; i < BATCH; i++) CHECK(fabs(solutions[i].lowest - points[i * RANK + 2]) < 1e-10);

  aerotable_Interval *ranges = malloc(BATCH * sizeof *ranges);
  aerotable_Tally *tallies = malloc(BATCH * sizeof *tallies);
  aerotable_Answer *answers = malloc(BATCH * sizeof *answers);
  for (int i = 0; i < BATCH; i++) ranges[i] = (aerotable_Interval){.low = 0, .high = points[i * RANK + 2] + 1};
  CHECK(is_ok(list(table, 2, points, BATCH * RANK, wanted, ranges, tallies, BATCH, answers, 1), 0));
  for (int i = 0; i < BATCH; i++) CHECK(tallies[i].count == 1 && answers[i].first == solutions[i].lowest);

  free(points), free(wanted), free(slopes), free(readings), free(solutions);
  free(ranges), free(tallies), free(answers);
  return NULL;
}

static void test_threads_share_a_large_table(void) {
  const double xs[SIDE] = {0, 1, 4, 9, 16, 25, 36, 49, 64, 81};
  aerotable_AxisSpec axes[RANK];
  for (int k = 0, stride = VALUES / SIDE; k < RANK; k++, stride /= SIDE) {
    aerotable_Curve curve = k % 2 ? aerotable_Curve_linear : aerotable_Curve_smooth;
    axes[k] = (aerotable_AxisSpec){.points = {xs, SIDE}, .stride = stride, .curve = curve};
  }

  double *values = malloc(VALUES * sizeof *values);
  for (int at = 0; at < VALUES; at++) {
    double x[RANK];
    for (int k = 0; k < RANK; k++) x[k] = xs[at / axes[k].stride % SIDE];
    values[at] = formula(x);
  }

  aerotable_TableOrBadTable made = make(axes, RANK, values, VALUES, 0);
  CHECK(made.kind == aerotable_TableOrBadTable_ok);
  free(values);

  pthread_t threads[THREADS];
  for (int i = 0; i < THREADS; i++) CHECK(!pthread_create(&threads[i], NULL, query_large_table, &made.ok));
  for (int i = 0; i < THREADS; i++) CHECK(!pthread_join(threads[i], NULL));
  aerotable_drop_Table(&made.ok);
}

// The values go 0, 1, 0, 1 and so on, so every cell has an answer.
static void test_a_long_axis_lists_a_million_answers(void) {
  enum { CELLS = 1000000 };
  double *xs = malloc((CELLS + 1) * sizeof *xs), *values = malloc((CELLS + 1) * sizeof *values);
  for (int i = 0; i <= CELLS; i++) xs[i] = i, values[i] = i % 2;
  aerotable_AxisSpec axis = {.points = {xs, CELLS + 1}, .stride = 1};
  aerotable_TableOrBadTable made = make(&axis, 1, values, CELLS + 1, 0);
  CHECK(made.kind == aerotable_TableOrBadTable_ok);

  const aerotable_Interval range = {.low = 0, .high = CELLS};
  aerotable_Tally tally;
  aerotable_Answer *answers = malloc(CELLS * sizeof *answers);
  CHECK(is_ok(list(&made.ok, 0, xs, 1, (double[]){0.5}, &range, &tally, 1, answers, CELLS), aerotable_several));
  CHECK(tally.count == CELLS);
  for (int i = 0; i < CELLS; i++)
    CHECK(answers[i].first == i + 0.5 && answers[i].shape == (i % 2 ? aerotable_falls : aerotable_rises));

  free(xs), free(values), free(answers);
  aerotable_drop_Table(&made.ok);
}

// At y = -1 the values go 1, -1, 1, -1 and so on, so every other grid point is floored.
static void test_a_long_axis_lists_half_a_million_floored_stretches(void) {
  enum { POINTS = 1000001, STRETCHES = POINTS / 2 };
  double *xs = malloc(POINTS * sizeof *xs), *values = malloc(2 * POINTS * sizeof *values);
  for (int i = 0; i < POINTS; i++) xs[i] = i, values[i] = 1, values[POINTS + i] = i % 2 ? 3 : 1;
  const double ys[] = {0, 1}, point[] = {0, -1};
  const aerotable_AxisSpec axes[] = {{.points = {xs, POINTS}, .stride = 1},
                                     {.points = {ys, 2}, .stride = POINTS, .edge = aerotable_Edge_extend}};
  aerotable_TableOrBadTable made = aerotable_Table_new_with_floor(
      (aerotable_AxisSpecSlice){axes, 2}, (aerotable_F64Slice){values, 2 * POINTS}, 0, 0);
  CHECK(made.kind == aerotable_TableOrBadTable_ok);

  const aerotable_Interval range = {.low = 0, .high = POINTS};
  aerotable_Tally tally;
  aerotable_Answer *answers = malloc(STRETCHES * sizeof *answers);
  CHECK(is_ok(list(&made.ok, 0, point, 2, (double[]){0}, &range, &tally, 1, answers, STRETCHES),
              aerotable_several | aerotable_extended));
  CHECK(tally.count == STRETCHES);
  for (int i = 0; i < STRETCHES; i++)
    CHECK(answers[i].first == 2 * i + 0.5 && answers[i].last == 2 * i + 1.5 && answers[i].shape == aerotable_level);

  free(xs), free(values), free(answers);
  aerotable_drop_Table(&made.ok);
}

int main(void) {
  test_the_table_is_copied_and_results_may_start_as_garbage();
  test_bad_tables_are_reported();
  test_a_floor_holds_up_an_extension();
  test_threads_share_a_large_table();
  test_a_long_axis_lists_a_million_answers();
  test_a_long_axis_lists_half_a_million_floored_stretches();
}
