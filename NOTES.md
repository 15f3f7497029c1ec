# Notes

## Open questions about the spec
- **Is a stretch that forks one stretch?** Taken as yes. Failing cells that touch are one stretch, across the end of a reach and up both arms of a junction.
- **What counts as rescued?** Taken as the metres whose daily low goes from below the limit to at or above it, less the metres that go the other way. A change that stays on one side of the limit counts for nothing, even from 4.9 mg/L to 0.
- **Does "helps most" mean most for the money, or most in all?** Both are answered. Single projects are ranked by metres for the money, and the one or two that rescue the most metres within the budget are named.
- **Is respiration only at night?** Taken as no. Weeds respire all day, and at night no photosynthesis makes up for it.
- **Can a stream split as it goes down?** Taken as no. Branches only join.

## Rules that must always hold
1. A step that would carry water past a whole cell is refused, and no step is refused for that unless it would.
2. Oxygen never goes negative, and waste doesn't rot away on oxygen that isn't there.
3. Where waters meet, each counts by its flow. Mixing makes and loses no warmth, waste or oxygen.
4. Every failing cell is reported, no healthy cell is, and failing cells that touch are one stretch.
5. Projects are judged by the daily low, so a good afternoon never hides a bad dawn.
6. A project that rescues more for the money is never ranked below one that rescues less, and we're never told to buy what we can't afford.
