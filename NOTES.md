# Notes

## Open questions
- The spec refuses a silence whose matchers all match the empty label set "since it would mute
  everything". Those aren't quite the same. `zone!=east` alone is refused though it leaves the east
  zone, and `alertname!=""` is accepted though it may mute all that's firing. The program follows
  the rule as it's worded, and the preview warns when every firing alert would be muted.
- The spec names no format for the alerts or the silence. The alerts are read as the JSON list that
  Alertmanager gives, and the silence is three lines of text. It isn't sent anywhere.

## Rules that must always hold
1. An alert that lacks a label is treated just like one whose label is empty, whatever the operator.
2. The preview lists an alert as muted exactly when every matcher matches it, and lists all the
   others as left.
3. A silence whose matchers all match an alert with no labels is never written. So no silence mutes
   an alert that has none of the labels that I named.
4. The matcher text that's written, read back, gives the same matchers.
5. The silence that's written has the matchers that I last previewed. A line that's refused changes
   none of them.
