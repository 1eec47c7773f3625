// Sorts a scanning microscope's photon arrivals into pixels and frames.
pub module
