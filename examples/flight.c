// A small caller. It keeps lift and drag side by side in one array, as a simulator might, looks
// both up for a batch of flight states, solves for the angle that gives a wanted lift, and trims
// the aircraft below the stall.
#include <math.h>
#include <stdio.h>
#include <stdlib.h>

#include "aerotable.h"

#define COUNT(array) (sizeof(array) / sizeof *(array))

enum { SPEED, ANGLE, FLAP, HEIGHT, AXES };
enum { LIFT, DRAG, FORCES };

static const double speeds[] = {20, 30, 45, 70};                  // m/s
static const double angles[] = {-4, 0, 6, 12, 15, 16, 18, 24};    // degrees
static const double flaps[] = {0, 10, 30};                        // degrees
static const double heights[] = {0, 1000, 4000};                  // m
static double forces[COUNT(speeds)][COUNT(angles)][COUNT(flaps)][COUNT(heights)][FORCES];  // kN

// Stands in for the simulator's table loader, with a light trainer that stalls at 16 degrees.
static void load_forces(void) {
  static const double clean_lift[] = {-0.10, 0.25, 0.80, 1.30, 1.47, 1.50, 1.30, 0.95};
  const double wing_area = 16.2;
  for (size_t s = 0; s < COUNT(speeds); s++)
    for (size_t a = 0; a < COUNT(angles); a++)
      for (size_t f = 0; f < COUNT(flaps); f++)
        for (size_t h = 0; h < COUNT(heights); h++) {
          double density = 1.225 * exp(-heights[h] / 9900);
          double scale = 0.5 * density * speeds[s] * speeds[s] * wing_area / 1000;
          double lift = clean_lift[a] + 0.02 * flaps[f];
          double drag = 0.03 + 0.001 * flaps[f] + 0.0007 * angles[a] * angles[a];
          forces[s][a][f][h][LIFT] = scale * lift;
          forces[s][a][f][h][DRAG] = scale * drag;
        }
}

static aerotable_Table make_table(int force, double least) {
  // Strides count doubles, not bytes.
  const aerotable_AxisSpec axes[AXES] = {
      [SPEED] = {.points = {speeds, COUNT(speeds)},
                 .stride = sizeof forces[0] / sizeof(double),
                 .edge = aerotable_Edge_extend,
                 .curve = aerotable_Curve_smooth},
      [ANGLE] = {.points = {angles, COUNT(angles)},
                 .stride = sizeof forces[0][0] / sizeof(double),
                 .edge = aerotable_Edge_clamp,
                 .curve = aerotable_Curve_smooth},
      [FLAP] = {.points = {flaps, COUNT(flaps)},
                .stride = sizeof forces[0][0][0] / sizeof(double),
                .edge = aerotable_Edge_refuse,
                .curve = aerotable_Curve_linear},
      [HEIGHT] = {.points = {heights, COUNT(heights)},
                  .stride = FORCES,
                  .edge = aerotable_Edge_clamp,
                  .curve = aerotable_Curve_linear},
  };
  aerotable_F64Slice values = {(const double *)forces, sizeof forces / sizeof(double)};
  aerotable_TableOrBadTable made =
      aerotable_Table_new_with_floor((aerotable_AxisSpecSlice){axes, AXES}, values, force, least);
  if (made.kind == aerotable_TableOrBadTable_failed) {
    aerotable_Text message = aerotable_BadTable_message(&made.failed);
    fprintf(stderr, "bad table: %.*s\n", (int)message.size, message.data);
    aerotable_drop_Text(&message);
    exit(1);
  }
  return made.ok;
}

static void check_batch(aerotable_U32OrBadBatch result) {
  if (result.kind == aerotable_U32OrBadBatch_failed) {
    fprintf(stderr, "bad batch: reason %d\n", result.failed);
    exit(1);
  }
}

static void print_flags(uint32_t flags) {
  printf("%s%s%s%s%s%s%s%s\n", flags & aerotable_clamped ? " clamped" : "",
         flags & aerotable_extended ? " extended" : "", flags & aerotable_refused ? " refused" : "",
         flags & aerotable_several ? " several" : "",
         flags & aerotable_unreachable ? " unreachable" : "",
         flags & aerotable_elsewhere ? " elsewhere" : "",
         flags & aerotable_truncated ? " truncated" : "",
         flags & aerotable_floored ? " floored" : "");
}

static void show_forces(const aerotable_Table *lift, const aerotable_Table *drag) {
  static const double states[][AXES] = {
      {45, 6, 0, 1000}, {38, 8.5, 5, 600}, {30, 17, 0, 0},
      {80, 2, 0, 2000}, {50, 4, 0, 5000},  {30, 4, 40, 0},
      {8, 0, 10, 0},  // On the takeoff roll, slower than the table starts.
  };
  enum { STATES = COUNT(states) };
  aerotable_F64Slice points = {(const double *)states, STATES * AXES};
  aerotable_Reading lifts[STATES], drags[STATES];
  double slopes[STATES * AXES];

  check_batch(aerotable_Table_lookup(lift, points, (aerotable_MutableReadingSlice){lifts, STATES},
                                     (aerotable_MutableF64Slice){slopes, STATES * AXES}));
  check_batch(aerotable_Table_lookup(drag, points, (aerotable_MutableReadingSlice){drags, STATES},
                                     (aerotable_MutableF64Slice){NULL, 0}));

  puts("speed angle flap height   lift   drag  lift/degree");
  for (int i = 0; i < STATES; i++) {
    printf("%5.0f %5.1f %4.0f %6.0f %6.2f %6.2f %12.2f", states[i][SPEED], states[i][ANGLE],
           states[i][FLAP], states[i][HEIGHT], lifts[i].value, drags[i].value,
           slopes[i * AXES + ANGLE]);
    print_flags(lifts[i].flags | drags[i].flags);
  }
}

static void show_angles(const aerotable_Table *lift) {
  // The angle's own column is ignored.
  static const double states[][AXES] = {{60, 0, 0, 0}, {30, 0, 0, 0}, {22, 0, 0, 0}};
  enum { STATES = COUNT(states) };
  static const double weights[STATES] = {10, 10, 10};
  aerotable_Solution found[STATES];

  check_batch(aerotable_Table_solve(
      lift, ANGLE, (aerotable_F64Slice){(const double *)states, STATES * AXES},
      (aerotable_F64Slice){weights, STATES}, (aerotable_MutableSolutionSlice){found, STATES}));

  puts("\nspeed  angle for 10 kN of lift");
  for (int i = 0; i < STATES; i++) {
    printf("%5.0f  %.2f", states[i][SPEED], found[i].lowest);
    if (found[i].flags & aerotable_several) printf(" or %.2f", found[i].highest);
    print_flags(found[i].flags);
  }
}

// The same states, with a range that stops at the stall. That leaves one angle to fly at.
static void show_trim(const aerotable_Table *lift) {
  static const double states[][AXES] = {{60, 0, 0, 0}, {30, 0, 0, 0}, {22, 0, 0, 0}};
  enum { STATES = COUNT(states), ROOM = 1 };
  static const double weights[STATES] = {10, 10, 10};
  static const char *const shapes[] = {
      [aerotable_rises] = "rises",   [aerotable_falls] = "falls", [aerotable_peak] = "peak",
      [aerotable_trough] = "trough", [aerotable_level] = "level",
  };
  aerotable_Interval ranges[STATES];
  for (int i = 0; i < STATES; i++) ranges[i] = (aerotable_Interval){.low = -INFINITY, .high = 16};
  aerotable_Tally tallies[STATES];
  aerotable_Answer answers[STATES * ROOM];

  check_batch(aerotable_Table_list_answers(
      lift, ANGLE, (aerotable_F64Slice){(const double *)states, STATES * AXES},
      (aerotable_F64Slice){weights, STATES}, (aerotable_IntervalSlice){ranges, STATES}, ROOM,
      (aerotable_MutableTallySlice){tallies, STATES},
      (aerotable_MutableAnswerSlice){answers, STATES * ROOM}));

  puts("\nspeed  trim for 10 kN of lift, below the stall");
  for (int i = 0; i < STATES; i++) {
    const aerotable_Answer *trim = &answers[i * ROOM];
    printf("%5.0f", states[i][SPEED]);
    if (tallies[i].count > 0) printf("  %.2f %s", trim->first, shapes[trim->shape]);
    print_flags(tallies[i].flags);
  }
}

int main(void) {
  load_forces();
  // Lift can be negative, so it has no floor. Drag can't, even where its speeds are extended.
  aerotable_Table lift = make_table(LIFT, -INFINITY), drag = make_table(DRAG, 0);
  show_forces(&lift, &drag);
  show_angles(&lift);
  show_trim(&lift);
  aerotable_drop_Table(&lift);
  aerotable_drop_Table(&drag);
}
