# Notes

## Rules that must always hold
1. Each day's energy balances to the watt-hour: reheating = use + loss + change in stored heat +
   the stated unexplained remainder.
2. While readings come at most 16 minutes apart, no metered energy is lost or counted twice. Each
   account opens with the stored heat that the one before closed with.
3. A period with a detected draw never trains the cooling rate.
4. One unusual day alone never produces a wear warning.
5. A bad reading is refused and changes nothing, and no reading crashes the gateway.
6. An element that stops altogether gets its warning on its third suspect day.

## Other rules
- A day ends at local midnight, by a fixed offset from UTC with no daylight saving. The first
  reading at or after midnight brings its report, and a day with no readings has none.
- More than 16 minutes between readings is a gap. Its power is ignored, and its change in stored
  heat is unexplained on the day when readings resume.
- Power below 2% of the element's rating isn't heating, but is still in the account.
- A draw is a fall of 1 K in the sum of the two temperatures, beyond 7.2 K an hour. It ends after
  five minutes with no sign of it.
- Missing heat is use if there was a draw between one reheat and the next, and otherwise
  unexplained. A fast leak looks like draws, and so counts as use. A draw that isn't reheated stops
  counting after 24 hours, and a draw never takes heat that went missing on an earlier date.
- A quiet hour begins at least 30 minutes after any draw, heating or gap. It needs a warm bottom and
  a top 15 K above the room, and five more calm minutes after it. At both its ends the top is at
  most 10 K above the bottom, and the bottom hasn't warmed in it, unless the top has by as much.
- A day has its own cooling rate if it has three quiet hours and isn't suspect of a trickle, unless
  it warmed in them on average. Accounts use the median of the last seven such days, or the label
  until there's one.
- Insulation is judged against the median of the first seven such days, kept within a factor of two
  of the label. Until then it's judged against twice the label.
- Until four days have had their own rate, a trickle's outflow is what exceeds the label's standing
  loss, or the highest of those days' if that's more. One unusual day's rate would otherwise bring a
  warning.
- A day that ends over 0.5 K warmer than it began may be recovering from an earlier one. It isn't
  suspect for a cold bottom, nor of a trickle if its heating had run unbroken for over 24 hours.
- A day that would otherwise say nothing about the element is `no_heat` if its warmest top is below
  halfway from the inlet to the thermostat, and its reheating is less than an hour at the element's
  rating. That doesn't apply if the heater is taken to have heated in a gap, or may have, on a day
  that an earlier release saved after any heating.
- Such a day stays unclear if it would raise the warning and ends over 0.5 K warmer than it began.
  On a timer of under an hour, one unusual day would otherwise bring a warning as the tank refills.
- A day says nothing about a trickle if only a rest that includes a gap would clear it.
- If the sum of the two temperatures rises by 2 K in a gap, the heater is taken to have heated, on
  the dates at both ends of the gap.
- A day with under 20 hours of readings says nothing about the element or a trickle. A day that says
  nothing about a fault neither adds to its suspect days nor clears them.
- Low power only shows in half an hour's unbroken heating, with readings at most five minutes apart.
- `reset_clock` drops the current day, the suspect days and any warnings, and keeps the rates.
- A restored tank carries on from when it was saved. Save after each report, or a restart can bring
  a second report of that date.
