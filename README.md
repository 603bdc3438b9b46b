# sameday

Stages a comic chapter with many storefronts for one release moment.
