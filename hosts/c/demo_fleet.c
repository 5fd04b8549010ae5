// Prints three weeks of readings from four made-up heaters, for gateway.c. After ten days, three of
// them develop the faults that they're named for. Each tank is just an upper and a lower half.
#include <stdbool.h>
#include <stdio.h>

enum { START = 1798761600, DAYS = 21, HEALTHY_DAYS = 10, MINUTES_PER_DAY = 1440 };

static const double half_liters = 100, joules_per_liter_kelvin = 4186, room = 20, inlet = 10;

typedef struct {
  const char *name;
  double element_watts, watts_per_kelvin, leak_liters_per_hour;
} Condition;

typedef struct {
  double top, bottom;
  bool is_heating;
} Water;

static const Condition fleet[] = {
  {"healthy", 3000, 1.5, 0},
  {"dead-element", 0, 1.5, 0},
  {"wet-foam", 3000, 2.7, 0},
  {"dripping", 3000, 1.5, 5},
};

enum { FLEET_SIZE = sizeof fleet / sizeof *fleet };

// There's a shower at 7:00 and a bath at 19:00.
static double tap_liters(int minute) {
  bool is_open = (minute >= 420 && minute < 428) || (minute >= 1140 && minute < 1152);
  return is_open ? 6 : 0;
}

// Returns the power that the minute took.
static double run_minute(Water *water, const Condition *condition, int minute) {
  double share = (tap_liters(minute) + condition->leak_liters_per_hour / 60) / half_liters;
  water->top += (water->bottom - water->top) * share;
  water->bottom += (inlet - water->bottom) * share;

  water->is_heating = water->bottom < (water->is_heating ? 60 : 55);
  double watts = water->is_heating ? condition->element_watts : 0;
  double kelvin_per_watt = 60 / (half_liters * joules_per_liter_kelvin);
  double half_rate = condition->watts_per_kelvin / 2;
  water->top -= half_rate * (water->top - room) * kelvin_per_watt;
  water->bottom += (watts - half_rate * (water->bottom - room)) * kelvin_per_watt;
  if (water->bottom > water->top) water->top = water->bottom = (water->top + water->bottom) / 2;
  return watts;
}

int main(void) {
  Water waters[FLEET_SIZE];
  for (int i = 0; i < FLEET_SIZE; i++) {
    waters[i] = (Water){60, 60, false};
    printf("heater %s 200 3000 68 60000 20000 10000 0\n", fleet[i].name);
    printf("conditions %s 60000 20000 on\n", fleet[i].name);
  }

  for (int minute = 0; minute <= DAYS * MINUTES_PER_DAY; minute++) {
    for (int i = 0; i < FLEET_SIZE; i++) {
      const Condition *condition = &fleet[minute > HEALTHY_DAYS * MINUTES_PER_DAY ? i : 0];
      double watts = run_minute(&waters[i], condition, minute % MINUTES_PER_DAY);
      printf("reading %s %d %.0f %.0f %.0f\n", fleet[i].name, START + minute * 60, watts,
             waters[i].top * 1000, waters[i].bottom * 1000);
    }
  }
}
