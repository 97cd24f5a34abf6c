# files: legacy/haulage.py
