// Calls each export from C, with ordinary readings, the worst ones and a great many.
#undef NDEBUG
#include <assert.h>

#include "tankwatch.h"

enum { HOUR = 3600, DAY = 86400 };

static tankwatch_Tank new_tank(tankwatch_Heater heater) {
  tankwatch_TankOrBadHeater made = tankwatch_Tank_new(&heater);
  assert(made.kind == tankwatch_TankOrBadHeater_ok);
  return made.ok;
}

static tankwatch_Update push(tankwatch_Tank *tank, tankwatch_Reading reading) {
  tankwatch_UpdateOrBadReading pushed = tankwatch_Tank_push(tank, &reading);
  assert(pushed.kind == tankwatch_UpdateOrBadReading_ok);
  return pushed.ok;
}

static bool tell(tankwatch_Tank *tank, tankwatch_Conditions conditions) {
  return tankwatch_Tank_set_conditions(tank, &conditions).kind == tankwatch_NothingOrBadConditions_ok;
}

static bool shift(tankwatch_Tank *tank, int64_t offset) {
  return tankwatch_Tank_set_utc_offset(tank, offset).kind == tankwatch_NothingOrBadHeater_ok;
}

static const tankwatch_Heater family_heater = {
  .liters = 200, .element_watts = 3000, .label_loss_watts = 68, .thermostat = 60000,
  .room = 20000, .inlet = 10000, .utc_offset_seconds = 0,
};

static void test_a_draw_survives_a_restart(void) {
  tankwatch_Tank tank = new_tank(family_heater);
  assert(!tankwatch_Tank_heat_remaining(&tank).is_some);
  push(&tank, (tankwatch_Reading){.time = 0, .top = 60000, .bottom = 60000});
  push(&tank, (tankwatch_Reading){.time = 60, .top = 60000, .bottom = 20000});

  tankwatch_U8List saved = tankwatch_Tank_save(&tank);
  tankwatch_drop_Tank(&tank);
  assert(!tankwatch_Tank_restore((tankwatch_Bytes){saved.data, saved.size - 1}).is_some);
  tankwatch_TankOrNone restored = tankwatch_Tank_restore((tankwatch_Bytes){saved.data, saved.size});
  tankwatch_drop_U8List(&saved);
  assert(restored.is_some);
  tank = restored.value;

  tankwatch_Update update = push(&tank, (tankwatch_Reading){.time = 360, .top = 60000, .bottom = 20000});
  assert(update.draw.is_some && update.draw.value.start == 0 && update.draw.value.end == 60);
  assert(tankwatch_Tank_heat_remaining(&tank).value.shower_liters == 133);

  // Half the tank fell by 40 K, which is 4,651 Wh, and 3 of those were standing loss.
  assert(tankwatch_Tank_account_so_far(&tank).value.use_wh == 4648);

  tankwatch_Tank_reset_clock(&tank);
  push(&tank, (tankwatch_Reading){.time = 0, .top = 60000, .bottom = 60000});
  tankwatch_drop_Tank(&tank);
}

static void test_wild_numbers_are_refused(void) {
  tankwatch_Tank tank = new_tank(family_heater);
  const int64_t wild[] = {INT64_MIN, 0, INT64_MAX};
  for (int i = 0; i < 81; i++) {
    tankwatch_Reading reading = {
      .time = wild[i % 3], .watts = wild[i / 3 % 3], .top = wild[i / 9 % 3], .bottom = wild[i / 27],
    };
    bool is_sane = !(reading.time || reading.watts || reading.top || reading.bottom);
    assert((tankwatch_Tank_push(&tank, &reading).kind == tankwatch_UpdateOrBadReading_ok) == is_sane);
  }
  tankwatch_drop_Tank(&tank);
}

static void test_wild_conditions_are_refused(void) {
  tankwatch_Tank tank = new_tank(family_heater);
  const int64_t degrees[] = {INT64_MIN, 30000, INT64_MAX};
  const int64_t supplies[] = {INT64_MIN, tankwatch_supply_off, INT64_MAX};
  for (int i = 0; i < 27; i++) {
    tankwatch_Conditions conditions = {
      .thermostat = degrees[i % 3], .room = degrees[i / 3 % 3], .supply = supplies[i / 9],
    };
    bool is_sane = i % 3 == 1 && i / 3 % 3 == 1 && i / 9 == 1;
    assert(tell(&tank, conditions) == is_sane);
  }
  tankwatch_drop_Tank(&tank);
}

// Each day the supply is off until 6:00, and the bottom is cold until the heater runs at 23:00.
static void test_a_year_of_conditions_a_second_apart(void) {
  tankwatch_Tank tank = new_tank(family_heater);
  for (int64_t time = 0; time <= 365 * DAY; time++) {
    int64_t second = time % DAY, on_at = time - second + 6 * HOUR;
    bool is_off = 0 < second && time <= on_at, is_heating = second >= 23 * HOUR;
    assert(tell(&tank, (tankwatch_Conditions){
      .thermostat = time % 2 ? 40000 : 95000, .room = time % 2 ? 40000 : -20000,
      .supply = is_off ? tankwatch_supply_off : tankwatch_supply_on,
    }));
    tankwatch_Update update = push(&tank, (tankwatch_Reading){
      .time = time, .watts = is_heating ? 3000 : 0,
      .top = 60000, .bottom = is_heating ? 60000 : 20000,
    });
    assert(update.alert.is_some == (time == on_at + 1800));
    assert(update.alert_ended == (second == 23 * HOUR));
    tankwatch_IntOrNone since = tankwatch_Tank_alert_since(&tank);
    assert(since.is_some == (time >= on_at + 1800 && !is_heating));
    assert(!since.is_some || since.value == on_at);
    assert(!update.report.is_some || update.report.value.account.held_off_seconds == 6 * HOUR);
  }
  tankwatch_drop_Tank(&tank);
}

// The largest heater swings through its sensors' whole range every second, up to the end of time.
static void test_the_worst_readings_balance(void) {
  tankwatch_Heater heater = family_heater;
  heater.liters = 5000;
  heater.label_loss_watts = 2000;
  tankwatch_Tank tank = new_tank(heater);
  const int64_t end = 253402300799;
  int reports = 0;
  for (int64_t time = end + 1 - 3 * DAY; time <= end; time++) {
    int64_t temperature = time % 2 ? -20000 : 110000;
    tankwatch_Update update = push(&tank, (tankwatch_Reading){
      .time = time, .watts = 100000, .top = temperature, .bottom = temperature,
    });
    if (!update.report.is_some) continue;
    tankwatch_Account a = update.report.value.account;
    assert(a.reheating_wh == 2400000);
    assert(a.reheating_wh == a.use_wh + a.loss_wh + a.stored_change_wh + a.unexplained_wh);
    reports++;
  }
  assert(reports == 2);
  tankwatch_drop_Tank(&tank);
}

// The same readings, in a day that begins 14 hours ahead of UTC and ends 14 hours behind it.
static void test_the_longest_day_balances(void) {
  tankwatch_Heater heater = family_heater;
  heater.liters = 5000;
  heater.label_loss_watts = 2000;
  heater.utc_offset_seconds = 14 * HOUR;
  tankwatch_Tank tank = new_tank(heater);
  const int64_t start = 253402300800 - 2 * DAY - 14 * HOUR, end = start + 52 * HOUR;
  for (int64_t time = start; time <= end; time++) {
    int64_t temperature = time % 2 ? -20000 : 110000;
    tankwatch_Update update = push(&tank, (tankwatch_Reading){
      .time = time, .watts = 100000, .top = temperature, .bottom = temperature,
    });
    assert(shift(&tank, 14 * HOUR) && shift(&tank, -14 * HOUR));
    assert(!shift(&tank, INT64_MIN) && !shift(&tank, INT64_MAX));
    assert(update.report.is_some == (time == end));
    if (!update.report.is_some) continue;
    tankwatch_Account a = update.report.value.account;
    assert(a.observed_seconds == 52 * HOUR && a.reheating_wh == 5200000);
    assert(a.reheating_wh == a.use_wh + a.loss_wh + a.stored_change_wh + a.unexplained_wh);
  }
  tankwatch_drop_Tank(&tank);
}

// An idle tank cools by 0.25 K an hour, and is reheated in the last half hour of each day.
static void test_a_year_of_readings_a_second_apart(void) {
  tankwatch_Tank tank = new_tank(family_heater);
  const int64_t reheat = 1800, cooling = DAY - reheat, sag = cooling * 250 / 3600;
  int64_t joules = 0, reheating_wh = 0, days = 0;
  for (int64_t time = 0; time <= 365 * DAY; time++) {
    int64_t second = time % DAY;
    int64_t watts = time > 0 && (second > cooling || second == 0) ? 2791 : 0;
    int64_t water = 60000 - (second <= cooling ? sag * second / cooling : sag * (DAY - second) / reheat);
    joules += watts;
    tankwatch_Update update = push(&tank, (tankwatch_Reading){
      .time = time, .watts = watts, .top = water, .bottom = water,
    });
    assert(!update.draw.is_some);
    if (!update.report.is_some) continue;
    const tankwatch_Report *report = &update.report.value;
    assert(report->dead_element.finding == tankwatch_Finding_no_sign);
    assert(report->failing_insulation.finding == tankwatch_Finding_no_sign);
    assert(report->trickle.finding == tankwatch_Finding_no_sign);
    reheating_wh += report->account.reheating_wh;
    days++;
  }
  assert(days == 365 && reheating_wh == joules / 3600);

  // That's 58 W, at about 37 K above the room.
  tankwatch_IntOrNone rate = tankwatch_Tank_cooling_rate(&tank);
  assert(rate.is_some && 1550 <= rate.value && rate.value <= 1590);
  tankwatch_drop_Tank(&tank);
}

int main(void) {
  test_a_draw_survives_a_restart();
  test_wild_numbers_are_refused();
  test_wild_conditions_are_refused();
  test_a_year_of_conditions_a_second_apart();
  test_the_worst_readings_balance();
  test_the_longest_day_balances();
  test_a_year_of_readings_a_second_apart();
}
