# Notes

## Open questions
- Should a warning be raised again if the element stops while one for low power still stands? If no
  reheat after that repair shows full power, its days stay unclear, as the owner asked. So the next
  failure finds the warning `standing` on its third suspect day, and that's taken to meet rule 6.
- Around a short day, is it right that up to 55 minutes more than 24 hours of low power bring no
  warning? The same readings come from one unusual day beside usual top-ups, so rule 4 comes first.

## Rules that must always hold
1. Each day's energy balances to the watt-hour: reheating = use + loss + change in stored heat +
   the stated unexplained remainder. Its use is never negative.
2. While readings come at most 16 minutes apart, no metered energy is lost or counted twice. Each
   account opens with the stored heat that the one before closed with.
3. A period with a detected draw never trains the cooling rate.
4. One unusual day alone never produces a wear warning. That's any 24 hours, even over three dates.
5. Bad readings and bad conditions are refused and change nothing, and none crashes the gateway.
6. An element that stops altogether gets its warning on its third suspect day, also after an earlier
   repair.
7. A tank that's never told any conditions gets no alert. While its offset stays the same, it gives
   every answer that it gave before there were conditions.
8. An alert takes 30 unbroken minutes of stalled readings, and always comes then, unless one stands.
9. A day that's held off throughout is never suspect of a dead element or a trickle, and never
   clears either.
10. Changing the offset from UTC changes no draw, quiet hour or alert.
11. Telling a tank the offset that it already has changes no answer.
12. A tank whose offset never changes gives every answer that it gave before offsets could change,
    apart from the rule for the lowest setting.

Rules 7 and 12 give way to the rules below for what's owed, for a cold bottom on a timer, for
readings up to six minutes apart, and for a hot tank that's `working`.

## Other rules
- The conditions are a setting from 5 to 95 °C, a room from −20 to 40 °C, and a supply that's on,
  off or unknown. The first that's out of range, in that order, refuses all three.
- The latest conditions apply to each later reading, and to its whole time since the reading before,
  on both sides of a midnight. A tank begins with its heater's setting and room, and an unknown
  supply.
- A heater is held off while its supply is off or its setting is under 40 °C. Its energy, draws and
  quiet hours count as usual, and so does any heating that's seen then.
- An offset from UTC of more than 14 hours either way is refused, and changes nothing. Any other
  applies from the time of the last reading. Of several between two readings, only the last counts.
- A day ends at the local midnight that ends its date, by the latest offset. The first reading at or
  after that brings its report, and a day with no readings has none. A clock that goes back never
  reopens a date, so those readings stay in the day in progress.
- If a new offset puts that midnight at or before the last reading, the day ends at that reading.
  The next one brings its report, and its whole time and evidence go to its own date.
- A day that an offset has made shorter or longer is judged like any other. Where a trickle's
  outflow is taken over the whole day, it goes by that day's real length, gaps included. A tank's
  first day, and the first after `reset_clock`, count from the midnight before their first reading.
- More than 16 minutes between readings is a gap. Its power is ignored, and its change in stored
  heat is unexplained on the day when readings resume.
- Power below 2% of the element's rating isn't heating, but is still in the account.
- A draw is a fall of 1 K in the sum of the two temperatures, beyond 7.2 K an hour. It ends after
  five minutes with no sign of it.
- Missing heat is use if there was a draw between one reheat and the next, and otherwise
  unexplained. A fast leak looks like draws, and so counts as use. A draw that isn't reheated stops
  counting after 24 hours, and a draw never takes heat that went missing on an earlier date.
- When a day's use comes out below zero, it's reported as zero and the shortfall is owed. That comes
  off the next use, however many days later, and also in `account_so_far`. No reported day is
  revised.
- What's owed at a day's end is at most half the heat of a full tank, from the inlet to the setting
  that the tank was made with, rounded down to a watt-hour. An earlier release's save owes nothing.
- Standing loss uses each reading's room, and a quiet hour's rate the mean of the rooms at its ends.
- A quiet hour begins at least 30 minutes after any draw, heating or gap. It needs a warm bottom,
  and five more calm minutes after it. At each end the top is 15 K above that end's room and at
  most 10 K above the bottom, and the bottom hasn't warmed in it, unless the top has by as much.
- A day has its own cooling rate if it has three quiet hours and isn't suspect of a trickle, unless
  it warmed in them on average. Accounts use the median of the last seven such days, or the label
  until there's one.
- Insulation is judged against the median of the first seven such days, kept within a factor of two
  of the label. Until then it's judged against twice the label.
- Until four days have had their own rate, a trickle's outflow is what exceeds the label's standing
  loss, or the highest of those days' if that's more. One unusual day's rate would otherwise bring a
  warning.
- A day that ends over 0.5 K warmer than it began may be recovering from an earlier one. It isn't
  suspect for a cold bottom, nor of a trickle if its heating had run unbroken for over 24 hours.
- A day that has held-off time, and on which the heater heated in all its other observed time, is
  unclear instead of suspect for a cold bottom. For the part of a day that the fourth or fifth
  release saved, that goes by its rests, which may have begun earlier. An older one's part was idle.
  Such a day isn't then `no_heat` for heating too little.
- The element is judged by the lowest setting in the day's observed time that wasn't held off. A day
  with no heating is judged by its last reading before midnight that wasn't held off, though its
  closing temperatures are those of the very last.
- A day that would otherwise say nothing about the element is `no_heat` if its warmest top is below
  halfway from the inlet to that setting, and its reheating is less than an hour at the element's
  rating. That doesn't apply if the heater is taken to have heated in a gap, or may have, on a day
  that an earlier release saved after any heating.
- Such a day stays unclear if it would raise the warning and ends over 0.5 K warmer than it began.
  On a timer of under an hour, one unusual day would otherwise bring a warning as the tank refills.
- A day is unclear if it would raise a dead element's warning, and one 24 hours could account for
  all three days, which takes a short day. For a day with no heating, they have to hold the reading
  that it's judged by. For low power, they only have to reach each half hour of unbroken heating, as
  a usual top-up may make up the rest. A save from before the fifth release has no such times, and
  one from the fifth counts top-ups in those that it had already found.
- A day that can be judged, and that all other rules leave unclear, is `working` if the heater was
  seen heating, and each sensor was at some time no more than 10 K below the day's lowest setting.
  It stays unclear if any of the suspect days then counted showed low power. A count from an earlier
  release's save is taken to have none of those.
- A trickle's standing loss uses the most that the setting was above the room in the day's observed
  time, or zero if it never was.
- A day says nothing about a trickle if only a rest that includes a gap or held-off time would clear
  it. Held-off time doesn't break a cycle.
- If the sum of the two temperatures rises by 2 K in a gap, the heater is taken to have heated, on
  the dates at both ends of the gap.
- A day says nothing about the element or a trickle unless it has 20 hours of readings, of which at
  least 30 minutes weren't held off. A day that says nothing about a fault neither adds to its
  suspect days nor clears them.
- Low power only shows in half an hour's unbroken heating, with readings at most six minutes apart.
- A reading is stalled if the supply is on, the heater is neither held off nor heating, and the
  bottom is below halfway from the inlet to the setting. It stands for its time since the reading
  before. Any other reading, or a gap, ends the stall.
- An alert stands, through gaps and any conditions, until a reading is heating with its bottom at or
  above halfway to that reading's setting. The reading that ends a gap can't end one, as its power
  is ignored. An alert changes no suspect days.
- `reset_clock` drops the current day, what's owed, the suspect days, any warnings, the stall and
  the alert. It keeps the rates, the conditions and the offset.
- A save keeps the offset, the conditions, what's owed, the stall and the alert. One from the first
  three releases restores as a tank that was never told any conditions.
- The fourth release saved a day's lowest setting with held-off time included. For the part of a day
  that it saved, that setting stands, but no lower than 40 °C, and not if it was all held off.
- A restored tank carries on from when it was saved. Save after each report, or a restart can bring
  a second report of that date.
