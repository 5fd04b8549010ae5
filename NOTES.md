# Notes

## Rules that must always hold
1. Each day's energy balances to the watt-hour: reheating = use + loss + change in stored heat +
   the stated unexplained remainder. Its use is never negative.
2. While readings come at most 16 minutes apart, no metered energy is lost or counted twice. Each
   account opens with the stored heat that the one before closed with.
3. A period with a detected draw never trains the cooling rate.
4. One unusual day alone never produces a wear warning. That's any 24 hours, even over three dates.
5. Bad readings and bad conditions are refused and change nothing, and none crashes the gateway.
6. An element that stops altogether gets its warning on its third suspect day, also after an earlier
   repair. A warning that still stands then isn't raised again.
7. A tank that's never told any conditions gets no alert.
8. An alert takes 30 unbroken minutes of stalled readings, and always comes then, unless one stands.
9. A day that's held off throughout is never suspect of a dead element or a trickle, and never
   clears either.
10. Changing the offset from UTC changes no draw, quiet hour or alert.
11. Telling a tank the offset that it already has changes no answer.

## Other rules

### Readings, conditions and days
- Power below 2% of the element's rating isn't heating, but is still in the account.
- Conditions are checked in the order setting, room, supply. The first that's out of range refuses
  all three.
- A held-off heater's energy, draws and quiet hours count as usual, and so does any heating that's
  seen then.
- Of several offsets between two readings, only the last counts. If it ends the day at the last
  reading, the next one's whole time and evidence go to its own date.
- A day that ends over 0.5 K warmer than it began is *refilling*, perhaps after one unusual day.

### Accounts
- A draw is a fall of 1 K in the sum of the two temperatures, beyond 7.2 K an hour. It ends after
  five minutes with no sign of it.
- Missing heat is use if there was a draw between one reheat and the next, and otherwise
  unexplained. A fast leak looks like draws, and so counts as use. A draw that isn't reheated stops
  counting after 24 hours, and a draw never takes heat that went missing on an earlier date.
- A gap's change in stored heat is unexplained on the day when readings resume.
- What's owed also comes off the use in `account_so_far`. Its limit of half a tank is measured from
  the inlet, and rounded down to a watt-hour.
- Standing loss uses each reading's room.

### The cooling rate and insulation
- A quiet hour begins at least 30 minutes after any draw, heating or gap. It needs a warm bottom,
  and five more calm minutes after it. At each end the top is 15 K above that end's room and at
  most 10 K above the bottom, and the bottom hasn't warmed in it, unless the top has by as much.
  Its rate uses the mean of the rooms at its ends.
- A day has its own cooling rate if it has three quiet hours and isn't suspect of a trickle, unless
  it warmed in them on average. Accounts use the median of the last seven such days, or the label
  until there's one.
- Insulation is judged against the median of the first seven such days, kept within a factor of two
  of the label. Until then it's judged against twice the label.

### The element
The *setting* here is the lowest in the day's observed time that wasn't held off. *Hot* is no more
than 10 K below it, and *halfway* is from the inlet to it. For the bottom, halfway is rounded down
to a thousandth of a degree. For the top and for the alert, it's exact. If the sum of the two
temperatures rises by 2 K in a gap, the heater is taken to have heated, on the dates at both ends.

A day that has too little observed or free time to say anything is always `unclear`. Any other goes
by the first of these that fits.
- `no_heat`: it didn't heat, though its last reading before midnight that wasn't held off had a top
  that wasn't hot or a bottom below halfway. Its closing temperatures are still the very last.
- `low_power`: its peak was under two thirds of the rating, rounded down to a watt, and it heated
  for an unbroken half hour, with readings at most six minutes apart.
- `cold_bottom`: it heated and its top got hot, its bottom never got halfway, and it isn't
  refilling. It's `unclear` instead if it has held-off time, and heated in all its other observed
  time.
- `working`: its peak reached those two thirds, and its bottom got halfway.
- `no_heat`: its top never got halfway, its reheating was less than an hour at the rating, and it
  didn't heat in a gap.
- Otherwise it's `unclear`.

Two more rules then apply, in this order.
- A day that would raise the warning is `unclear` if one unusual day could explain it. That's so if
  it's refilling and has the second kind of `no_heat`, or if one 24 hours could account for all
  three days, which takes a short day. For a day with no heating, those hours have to hold the
  reading that it's judged by. For low power, they only have to reach each half hour of unbroken
  heating, as a usual top-up may make up the rest. So up to 55 minutes more than 24 hours of low
  power around a short day bring no warning.
- A day that's still `unclear` is `working` if the heater was seen heating and each sensor was hot
  at some time, unless one of the suspect days that are counted showed low power.

### A trickle
- Where its outflow is taken over the whole day, it goes by that day's real length, gaps included. A
  tank's first day, and the first after `reset_clock`, count from the midnight before their first
  reading.
- Its standing loss uses the most that the setting was above the room in the day's observed time, or
  zero if it never was. Until four days have had their own rate, it uses the label's, or the highest
  of those days' if that's more. One unusual day's rate would otherwise bring a warning.
- A day that would be suspect says nothing if it's refilling, and its heating had run unbroken for
  over 24 hours. Nor does one that only a rest with a gap or held-off time in it would clear.
- Held-off time doesn't break a cycle.

### The alert
- A stalled reading stands for its time since the reading before. Any other reading, or a gap, ends
  the stall.
- An alert stands through gaps and any conditions, and its end goes by that reading's setting. The
  reading that ends a gap can't end one, as its power is ignored.

### Saves from earlier releases
What an earlier release didn't save is filled in as follows. old_saves/releases.stet lists them.
- From the first five, nothing is owed, and no counted day showed low power.
- From the first four, the suspect days have no times by which 24 hours could account for them.
  The fifth counts top-ups in the times that it had already found.
- For the part of a day that the fourth or fifth saved, whether the heater heated in all its free
  time goes by its rests, which may have begun earlier. An older one's part was idle.
- The fourth's lowest setting includes held-off time. For the part of a day that it saved, that
  setting stands, but no lower than 40 °C, and not if it was all held off.
- From the first three, the tank was never told any conditions.
- On a day that the first or second saved after any heating, the heater may have heated in a gap.
