// Times the library on a table of speed, angle, flap and height, with 0 to 4 smooth axes.
#include <math.h>
#include <stdio.h>
#include <stdlib.h>
#include <time.h>

#include "aerotable.h"

enum { RANK = 4, VALUES = 30 * 20 * 5 * 10, POINTS = 20000, ROUNDS = 7, ROOM = 2 };
enum Job { VALUE, SLOPES, ONE_PER_CALL, INVERSE, LIST, JOBS };

static const size_t sizes[RANK] = {30, 20, 5, 10};
static double xs[30], values[VALUES], points[POINTS * RANK], slopes[POINTS * RANK], wanted[POINTS];
static aerotable_Reading readings[POINTS];
static aerotable_Solution solutions[POINTS];
static aerotable_Interval ranges[POINTS];
static aerotable_Tally tallies[POINTS];
static aerotable_Answer answers[POINTS * ROOM];

static void look_up(const aerotable_Table *table, size_t from, size_t count, size_t slope_count) {
  aerotable_U32OrBadBatch result = aerotable_Table_lookup(
      table, (aerotable_F64Slice){points + from * RANK, count * RANK},
      (aerotable_MutableReadingSlice){readings + from, count},
      (aerotable_MutableF64Slice){slopes, slope_count});
  if (result.kind != aerotable_U32OrBadBatch_ok) abort();
}

static void run(const aerotable_Table *table, enum Job job) {
  if (job == VALUE) look_up(table, 0, POINTS, 0);
  if (job == SLOPES) look_up(table, 0, POINTS, POINTS * RANK);
  if (job == ONE_PER_CALL) for (size_t i = 0; i < POINTS; i++) look_up(table, i, 1, 0);
  if (job == INVERSE) {
    aerotable_U32OrBadBatch result = aerotable_Table_solve(
        table, 0, (aerotable_F64Slice){points, POINTS * RANK}, (aerotable_F64Slice){wanted, POINTS},
        (aerotable_MutableSolutionSlice){solutions, POINTS});
    if (result.kind != aerotable_U32OrBadBatch_ok) abort();
  }
  if (job == LIST) {
    aerotable_U32OrBadBatch result = aerotable_Table_list_answers(
        table, 0, (aerotable_F64Slice){points, POINTS * RANK}, (aerotable_F64Slice){wanted, POINTS},
        (aerotable_IntervalSlice){ranges, POINTS}, ROOM,
        (aerotable_MutableTallySlice){tallies, POINTS},
        (aerotable_MutableAnswerSlice){answers, POINTS * ROOM});
    if (result.kind != aerotable_U32OrBadBatch_ok) abort();
  }
}

static double nanoseconds(void) {
  struct timespec now;
  clock_gettime(CLOCK_MONOTONIC, &now);
  return now.tv_sec * 1e9 + now.tv_nsec;
}

static double best_time(const aerotable_Table *table, enum Job job) {
  double best = INFINITY;
  for (int round = 0; round < ROUNDS; round++) {
    double start = nanoseconds();
    run(table, job);
    best = fmin(best, (nanoseconds() - start) / POINTS);
  }
  return best;
}

int main(void) {
  for (int i = 0; i < 30; i++) xs[i] = i + 0.02 * i * i;
  for (int at = 0; at < VALUES; at++) values[at] = sin(at % 30 / 12.0) * (1 + at / 30 * 0.001);
  for (int i = 0; i < POINTS * RANK; i++) points[i] = xs[sizes[i % RANK] - 1] * drand48();
  for (int i = 0; i < POINTS; i++) wanted[i] = drand48();
  for (int i = 0; i < POINTS; i++) ranges[i] = (aerotable_Interval){.low = 0, .high = 25};

  puts("Nanoseconds for each random point\nsmooth axes  value  with slopes  one per call  inverse   list");
  for (int smooth = 0; smooth <= RANK; smooth++) {
    aerotable_AxisSpec axes[RANK];
    for (int k = 0, stride = 1; k < RANK; stride *= sizes[k++]) {
      aerotable_Curve curve = k < smooth ? aerotable_Curve_smooth : aerotable_Curve_linear;
      axes[k] = (aerotable_AxisSpec){.points = {xs, sizes[k]}, .stride = stride, .curve = curve};
    }

    aerotable_TableOrBadTable made = aerotable_Table_new((aerotable_AxisSpecSlice){axes, RANK},
                                                         (aerotable_F64Slice){values, VALUES}, 0);
    if (made.kind != aerotable_TableOrBadTable_ok) abort();

    static const int widths[JOBS] = {7, 13, 14, 9, 7};
    printf("%11d", smooth);
    for (enum Job job = 0; job < JOBS; job++) printf("%*.0f", widths[job], best_time(&made.ok, job));
    puts("");
    aerotable_drop_Table(&made.ok);
  }
}
