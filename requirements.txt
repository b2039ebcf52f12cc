# files: legacy/pack_codes.py
