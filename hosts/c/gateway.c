// A small stand-in for the gateway daemon. It takes heaters, conditions, offsets and readings from
// standard input, one on each line. It prints each day's account, each new warning, and each alert
// and its end, with the heater's local dates, and times by the latest offset that was taken.
//
//   heater NAME LITERS ELEMENT_WATTS LABEL_LOSS_WATTS THERMOSTAT ROOM INLET UTC_OFFSET_SECONDS
//   conditions NAME THERMOSTAT ROOM on|off|unknown
//   offset NAME SECONDS
//   reading NAME TIME WATTS TOP BOTTOM
//
// A bad line is reported and skipped, and makes the exit status 1.
#define _POSIX_C_SOURCE 200809L
#include <errno.h>
#include <inttypes.h>
#include <stdio.h>
#include <stdlib.h>
#include <string.h>
#include <time.h>

#include "tankwatch.h"

typedef struct Site {
  struct Site *next;
  tankwatch_Tank tank;
  int64_t utc_offset_seconds;
  char name[];
} Site;

static const char *const blanks = " \t\r\n";

static const char *const heater_problems[] = {
  [tankwatch_BadHeater_liters] = "the volume is out of range",
  [tankwatch_BadHeater_element_watts] = "the element's power is out of range",
  [tankwatch_BadHeater_label_loss_watts] = "the label's loss is out of range",
  [tankwatch_BadHeater_thermostat] = "the thermostat's setting is out of range",
  [tankwatch_BadHeater_room] = "the room's temperature is out of range",
  [tankwatch_BadHeater_inlet] = "the inlet's temperature is out of range",
  [tankwatch_BadHeater_utc_offset_seconds] = "the offset from UTC is out of range",
};

static const char *const conditions_problems[] = {
  [tankwatch_BadConditions_thermostat] = "the thermostat's setting is out of range",
  [tankwatch_BadConditions_room] = "the room's temperature is out of range",
  [tankwatch_BadConditions_supply] = "the supply isn't on, off or unknown",
};

static const char *const reading_problems[] = {
  [tankwatch_BadReading_bad_time] = "the time is out of range",
  [tankwatch_BadReading_bad_power] = "the power is out of range",
  [tankwatch_BadReading_bad_top] = "the top temperature is out of range",
  [tankwatch_BadReading_bad_bottom] = "the bottom temperature is out of range",
  [tankwatch_BadReading_out_of_order] = "it isn't later than the last reading",
};

static const char *const symptoms[] = {
  [tankwatch_Symptom_unclear] = "unclear",
  [tankwatch_Symptom_working] = "working",
  [tankwatch_Symptom_no_heat] = "no heat",
  [tankwatch_Symptom_low_power] = "low power",
  [tankwatch_Symptom_cold_bottom] = "a cold bottom",
};

static void print_heading(const Site *site, int64_t day) {
  time_t midnight = (time_t)day * 86400;
  char date[32];
  strftime(date, sizeof date, "%Y-%m-%d", gmtime(&midnight));
  printf("%s %s ", date, site->name);
}

// Begins a line if the warning is new, and says whether it was.
static bool begin_warning(const Site *site, int64_t day, const char *fault, tankwatch_Health health) {
  if (health.warning != tankwatch_Warning_raised) return false;
  print_heading(site, day);
  printf("WARNING %s, on %" PRId64 " days: ", fault, health.suspect_days);
  return true;
}

static void print_report(const Site *site, const tankwatch_Report *report) {
  const tankwatch_Account *account = &report->account;
  print_heading(site, account->day);
  printf("reheating %" PRId64 " Wh = use %" PRId64 " + loss %" PRId64 " + stored %" PRId64
         " + unexplained %" PRId64 "\n",
         account->reheating_wh, account->use_wh, account->loss_wh, account->stored_change_wh,
         account->unexplained_wh);

  if (begin_warning(site, account->day, "dead element", report->dead_element)) {
    printf("%s, with a peak of %" PRId64 " W\n", symptoms[report->element_evidence.symptom],
           report->element_evidence.peak_watts);
  }

  // A warning is only raised on a suspect day, so its evidence is all there.
  if (begin_warning(site, account->day, "failing insulation", report->failing_insulation)) {
    printf("it cools at %" PRId64 " mW/K, and the limit is %" PRId64 "\n",
           report->insulation_evidence.rate.value, report->insulation_evidence.limit);
  }
  if (begin_warning(site, account->day, "trickle", report->trickle)) {
    printf("at least %" PRId64 " W leaves all day\n", report->trickle_evidence.outflow_watts.value);
  }
}

static void print_time(const Site *site, int64_t time) {
  time_t local = (time_t)(time + site->utc_offset_seconds);
  char text[32];
  strftime(text, sizeof text, "%Y-%m-%d %H:%M:%S", gmtime(&local));
  fputs(text, stdout);
}

static void print_update(const Site *site, int64_t time, const tankwatch_Update *update) {
  if (update->report.is_some) print_report(site, &update->report.value);
  if (update->alert.is_some) {
    print_time(site, time);
    printf(" %s ALERT not heating since ", site->name);
    print_time(site, update->alert.value.since);
    printf(", with %" PRId64 " liters left\n", update->alert.value.shower_liters);
  }
  if (update->alert_ended) {
    print_time(site, time);
    printf(" %s ALERT ended\n", site->name);
  }
}

// Reads the next `count` words of the line that strtok is in, which have to be numbers.
static bool read_numbers(int64_t *numbers, int count) {
  for (int i = 0; i < count; i++) {
    char *word = strtok(NULL, blanks), *end;
    if (!word) return false;
    errno = 0;
    numbers[i] = strtoll(word, &end, 10);
    if (errno || *end) return false;
  }
  return true;
}

static bool is_line_finished(void) { return !strtok(NULL, blanks); }

// Any other word gives a number that the library refuses.
static int64_t supply_named(const char *word) {
  if (strcmp(word, "on") == 0) return tankwatch_supply_on;
  if (strcmp(word, "off") == 0) return tankwatch_supply_off;
  return strcmp(word, "unknown") == 0 ? tankwatch_supply_unknown : -1;
}

// These five return what's wrong with the line, or NULL.
static const char *add_heater(Site **sites, const char *name) {
  int64_t n[7];
  if (!read_numbers(n, 7) || !is_line_finished()) return "a heater takes 7 numbers";
  tankwatch_Heater heater = {
    .liters = n[0], .element_watts = n[1], .label_loss_watts = n[2], .thermostat = n[3],
    .room = n[4], .inlet = n[5], .utc_offset_seconds = n[6],
  };
  tankwatch_TankOrBadHeater made = tankwatch_Tank_new(&heater);
  if (made.kind == tankwatch_TankOrBadHeater_failed) return heater_problems[made.failed];

  Site *site = malloc(sizeof *site + strlen(name) + 1);
  if (!site) abort();
  site->next = *sites;
  site->tank = made.ok;
  site->utc_offset_seconds = heater.utc_offset_seconds;
  strcpy(site->name, name);
  *sites = site;
  return NULL;
}

static const char *set_conditions(Site *site) {
  int64_t n[2];
  const char *supply = read_numbers(n, 2) ? strtok(NULL, blanks) : NULL;
  if (!supply || !is_line_finished()) return "conditions take 2 numbers and a supply";
  tankwatch_Conditions conditions = {
    .thermostat = n[0], .room = n[1], .supply = supply_named(supply),
  };
  tankwatch_NothingOrBadConditions told = tankwatch_Tank_set_conditions(&site->tank, &conditions);
  if (told.kind == tankwatch_NothingOrBadConditions_failed) return conditions_problems[told.failed];
  return NULL;
}

static const char *set_offset(Site *site) {
  int64_t seconds;
  if (!read_numbers(&seconds, 1) || !is_line_finished()) return "an offset takes 1 number";
  tankwatch_NothingOrBadHeater told = tankwatch_Tank_set_utc_offset(&site->tank, seconds);
  if (told.kind == tankwatch_NothingOrBadHeater_failed) return heater_problems[told.failed];
  site->utc_offset_seconds = seconds;
  return NULL;
}

static const char *push_reading(Site *site) {
  int64_t n[4];
  if (!read_numbers(n, 4) || !is_line_finished()) return "a reading takes 4 numbers";
  tankwatch_Reading reading = {.time = n[0], .watts = n[1], .top = n[2], .bottom = n[3]};
  tankwatch_UpdateOrBadReading pushed = tankwatch_Tank_push(&site->tank, &reading);
  if (pushed.kind == tankwatch_UpdateOrBadReading_failed) return reading_problems[pushed.failed];
  print_update(site, reading.time, &pushed.ok);
  return NULL;
}

static const char *handle_line(Site **sites, char *line) {
  const char *kind = strtok(line, blanks);
  if (!kind) return NULL;
  const char *name = strtok(NULL, blanks);
  if (!name) return "it has no name";

  Site *site = *sites;
  while (site && strcmp(site->name, name) != 0) site = site->next;
  if (strcmp(kind, "heater") == 0) return site ? "that name is taken" : add_heater(sites, name);
  const char *const missing = "no heater has that name";
  if (strcmp(kind, "conditions") == 0) return site ? set_conditions(site) : missing;
  if (strcmp(kind, "offset") == 0) return site ? set_offset(site) : missing;
  if (strcmp(kind, "reading") == 0) return site ? push_reading(site) : missing;
  return "it isn't a heater, conditions, an offset or a reading";
}

int main(void) {
  setvbuf(stdout, NULL, _IOLBF, 0);
  Site *sites = NULL;
  char *line = NULL;
  size_t capacity = 0;
  int status = 0;
  for (int64_t number = 1; getline(&line, &capacity, stdin) >= 0; number++) {
    const char *problem = handle_line(&sites, line);
    if (!problem) continue;
    fprintf(stderr, "line %" PRId64 ": %s\n", number, problem);
    status = 1;
  }

  free(line);
  while (sites) {
    Site *next = sites->next;
    tankwatch_drop_Tank(&sites->tank);
    free(sites);
    sites = next;
  }
  return ferror(stdin) || ferror(stdout) ? 1 : status;
}
