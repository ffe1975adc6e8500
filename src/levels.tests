// Lets a test with generated inputs ask for any one of the figures.
import ./figures

// A position in `figures.all`.
pub type Level = Size where it < figures.all.size
