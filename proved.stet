// Stet proves the modules that a file of this name imports. The package doesn't import this one, so
// nothing else would have it proved.
import ./rules/no_panics
