# files: legacy/timetabler.py
