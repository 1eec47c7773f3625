# photons

Sorts a scanning microscope's photon arrivals into pixels and frames. It's a library for C++.
