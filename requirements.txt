# files: legacy/solar_sizing.py
