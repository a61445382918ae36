"""Types a height on the stand-in site, as a forecaster would: python3 correct.py BEACH HOUR METRES"""
import json
import os
import sys
import urllib.request

beach, hour, metres = sys.argv[1:]
address = f"{os.environ['SITE_URL']}/beaches/{beach}"
with urllib.request.urlopen(address) as reply:
    page, etag = json.load(reply), reply.headers["ETag"]

page["heights"][hour] = float(metres)
save = urllib.request.Request(address, json.dumps(page).encode(), {"If-Match": etag}, method="PUT")
urllib.request.urlopen(save).close()
