# Notes

## Open questions for the owner
- **Is a dead element a wear warning, which has to wait?** We took it that it is. Its evidence is
  in the first day's report, but the warning needs three days, since one unusual 24 hours can touch
  two dates.
- **Does the gateway know when a heater is switched off?** Power and temperatures can't tell that
  from a dead element, so a heater that's left off for days gets the same warning.
- **Does the gateway know the room's and the cold water's temperatures?** The spec gives neither, so
  they're fixed for each heater. A room far colder than stated looks like poor insulation.
- **Do power and temperatures arrive together?** We took it that they do, and that the power is the
  mean since the reading before.

## Rules that must always hold
1. Each day's energy balances to the watt-hour: reheating = use + loss + change in stored heat +
   the stated unexplained remainder.
2. While readings keep coming, no metered energy is lost or counted twice, and each account opens
   with the stored heat that the one before closed with.
3. A period with a detected draw never trains the cooling rate.
4. One unusual day alone never produces a wear warning.
5. A bad reading is refused and changes nothing, and no reading crashes the gateway.
