# Notes

## Open questions about the spec

- **Does a basin store anything on a normal day?** We assume not. A capacity is the room above the
  normal working level, and a network is refused unless each pump is faster than its busiest hour.
- **How long does sewage take between stations?** We assume no time, as in a pressurized main.
- **Who gives way when two stations feed one full basin?** A station that would otherwise overflow
  goes first, and the rest of the room is shared in proportion.

## Rules that must always hold

1. No liter appears or vanishes. In every step, the whole liters that enter a station equal those
   that it pumps, stores or overflows, and what it pumps is what the next one receives.
2. No basin holds more than its capacity, and no pump does more than its outages allow.
3. Nobody is sent sewage that they have no room for, and nobody is held while there's room.
4. If my flows change I'm told, and if they don't I get no notice.
5. If a post brings my overflow forward, my acknowledgment is cleared, and I'm told which posts
   combined to cause it.
6. Only a station's own operators post or acknowledge for it, and only a planner changes the network.
7. A post that was accepted is never lost, and is never saved without its notices.
