# Notes

## Open questions for the owner
- **Does a service restart after its dependency comes back?** The spec doesn't say, so this takes
  the safer reading: it does. Restart times therefore add up through the layers.
- **May a window take down a protected service itself?** Its support would be intact, but its users
  would have an outage, so it's refused. A change manager has to lift the protection first.
- **What if a newly recorded need makes approved windows clash?** The record is refused, and the
  reply names the windows, one of which has to be withdrawn first. The other choice is to save it
  and take approvals back, but nothing here could tell the engineers who rely on them.
- **Are "business services" the protected ones?** This assumes so. Servers, databases and business
  services are all *services*, and only the protected ones are reported as being at risk.

## Rules that must always hold
1. The approved windows never take a protected service down, even if two managers approve at the
   same moment, or an owner changes what a service needs afterward.
2. A spare never counts as working while something that it needs has failed, or while it restarts.
3. A minute of downtime is counted once, however many windows overlap in it.
4. The windows that are blamed for an outage do cause it together, and none of them is a bystander.
5. The next safe slot is safe, and no earlier one is. A harmless window is never called a clash.
6. Only a change manager approves a window or lifts a protection, and nobody else changes another
   person's service or window.
