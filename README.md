# surge

A library for a C daemon. It decides whether a storm surge forecast should wait for late inputs, start with older substitutes or be rerun when better data arrives.
