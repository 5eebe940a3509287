#!/usr/bin/env python3
"""Reads the canvas as labels.py does, among panels that have grown with the browser's font size."""
from labels import main, ride

main(ride, [(390, 800), (740, 360), (1024, 600), (1280, 800)], font_size=24)
