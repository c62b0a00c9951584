// Interpolates batches of points in many-dimensional tables with uneven axes.

pub module
