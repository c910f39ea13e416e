# Notes

## Open questions about the spec
- **Does the quiet limit hold outside quiet hours?** The spec says both "as far as quiet hours
  allow" and "exceeds its quiet limit only when…". Here the limit holds during quiet hours, and the
  fan may reach 100% at other times. A config with no `quiet_hours` keeps the limit all day.
- **What should the fan do once the governor has exited?** It's left at the quiet limit, which is
  the most that's allowed at every hour, or at 100% if a board was critical or unknown just then.

## Rules that must always hold
1. A job that I marked essential is never paused.
2. During quiet hours the fan goes over my limit only when a board is critical or its temperature
   is unknown. Then it does go to full speed.
3. When I stop the governor, every job that it paused is resumed, and no other. If one won't
   resume, I'm told.
4. A crash or a power cut never makes the governor forget a job that it paused.
5. No job is paused until the fan has been asked for all that it's allowed to give.
6. The jobs that are paused are the cheapest ones that give the cooling needed.
7. A board or a job that doesn't answer never holds up the fan, or the other boards' readings.
