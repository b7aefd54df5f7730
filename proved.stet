// The laws about whole fixes, with a file for each subject. Nothing calls them, so they're imported
// here to be proved. They aren't pub modules, and importers don't see them.
import ./laws/copies
import ./laws/follow_ups
import ./laws/verdicts
