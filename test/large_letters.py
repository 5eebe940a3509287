#!/usr/bin/env python3
"""Reads the canvas as labels.py does, among panels that have grown with the browser's font size."""
from canvas import ring_at_each_stop, tour_each_story

tour_each_story(ring_at_each_stop, [(390, 800), (740, 360), (1024, 600), (1280, 800)], font_size=24)
