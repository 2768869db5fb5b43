# Notes

## Rules that must always hold
1. A gauge that didn't report is never counted as dry. The hour comes out as if that gauge had never been installed.
2. Each result lists exactly the gauges that it was worked out from.
3. No basin ever gets a negative depth.
4. The fast code gives the depths, uncertainties and suspects that plain textbook kriging gives, to within a tolerance.
5. A suspect gauge is left out only if I've allowed it, and I'm told of it either way.
