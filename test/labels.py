#!/usr/bin/env python3
"""Rides to every marvel of each story, in several windows, and reads the canvas at each stop."""
from canvas import ring_at_each_stop, tour_each_story

tour_each_story(ring_at_each_stop, [(320, 568), (390, 800), (568, 320), (740, 360), (1280, 800)])
