"""A made-up building with two chillers, for any period.

`python3 demo/servers.py` serves its trends on port 8601 and its meters on 8602, for ten minutes.
In like conditions, CH-1 is better below 450 kW of cooling, and CH-2 above. Both do worse when their
condensers are warm, and CH-2's is always the warmer.
"""
import datetime
import http.server
import json
import math
import threading
import time
import urllib.parse
import zlib

HOUR, DAY, WEEK = 3600, 86400, 7 * 86400
PAGE_SIZE = 1000
INTERVAL = 300
HOURS_RUN = {"ch1": (5.1, 23.2), "ch2": (7.3, 20.6)}
LOSS_PER_DEGREE = 0.025


def true_cop(chiller, load, celsius=24):
    at_24 = 5.5 + (load - 450) / 300 * (-0.6 if chiller == "ch1" else 1.1)
    return at_24 * (1 - LOSS_PER_DEGREE * (celsius - 24))


def condenser_celsius(chiller, second):
    weather = 23 - 2 * math.cos((second / HOUR - 3) / 24 * math.tau) + 2.5 * math.sin(second / 70_000)
    return weather + (2 if chiller == "ch2" else 0)


def cooling_kw(chiller, second):
    start, stop = HOURS_RUN[chiller]
    hour = second % DAY / HOUR
    if not start <= hour < stop:
        return 0
    return 430 - 230 * math.cos((hour - 2) / 24 * math.tau) + 130 * math.sin(second / 100_000)


def electric_kw(chiller, second):
    load = cooling_kw(chiller, second)
    if load == 0:
        return 0.8
    is_starting = second % DAY < HOURS_RUN[chiller][0] * HOUR + 900
    return load / true_cop(chiller, load, condenser_celsius(chiller, second)) * (2 if is_starting else 1)


def sample(point, minute):
    """The reading that a point took in this minute, if any. CH-1 is in US units, and CH-2 in metric."""
    chiller, sensor = point.split("/")
    chance = zlib.crc32(f"{point} {minute}".encode())
    second = minute * 60 + chance % 60
    if chance % 7 == 0 or (point == "ch2/flow" and 10 * HOUR <= second % WEEK < 15 * HOUR):
        return None

    load = cooling_kw(chiller, second)
    value = {
        "flow": 30 if load else 0,
        "entering": 6.5 + load / 30 / 4.19,
        "leaving": 6.5,
        "condenser": condenser_celsius(chiller, second),
    }[sensor]
    if chiller == "ch1":
        value = value * 15.850323 if sensor == "flow" else value * 1.8 + 32
    return {"time": stamp(second), "value": round(value, 2), "status": "ok" if chance % 2003 else "fault"}


def history_page(query, start, end):
    point = query["point"]
    first = int(query.get("cursor", start // 60))
    last = min(first + PAGE_SIZE, end // 60 + 1)
    units = ("gpm", "degF") if point.startswith("ch1") else ("L/s", "degC")
    return {
        "unit": units[0] if point.endswith("flow") else units[1],
        "samples": list(filter(None, (sample(point, minute) for minute in range(first, last)))),
        "next": str(last) if last * 60 < end else None,
    }


def intervals_page(query, start, end):
    def average(at):
        if query["meter"] == "ch1" and 36 * HOUR <= at % WEEK < 37 * HOUR:
            return None
        return round(sum(electric_kw(query["meter"], at + late) for late in range(30, INTERVAL, 60)) / 5, 2)

    first = start + -start % INTERVAL
    starts = range(first, end, INTERVAL)
    return {
        "unit": "kW",
        "interval_seconds": INTERVAL,
        "start": stamp(first),
        "values": [average(at) for at in starts[:PAGE_SIZE]],
        "has_more": len(starts) > PAGE_SIZE,
    }


def stamp(second):
    return time.strftime("%Y-%m-%dT%H:%M:%SZ", time.gmtime(second))


def second_of(text):
    return int(datetime.datetime.fromisoformat(text.replace("Z", "+00:00")).timestamp())


def serve(port, path, page):
    class Handler(http.server.BaseHTTPRequestHandler):
        def do_GET(self):
            url = urllib.parse.urlsplit(self.path)
            query = dict(urllib.parse.parse_qsl(url.query))
            if url.path != path:
                return self.send_error(404)
            try:
                body = json.dumps(page(query, second_of(query["from"]), second_of(query["to"]))).encode()
            except (KeyError, ValueError):
                return self.send_error(404)
            self.send_response(200)
            self.send_header("Content-Length", str(len(body)))
            self.end_headers()
            self.wfile.write(body)

        def log_message(self, *_):
            pass

    server = http.server.ThreadingHTTPServer(("127.0.0.1", port), Handler)
    threading.Thread(target=server.serve_forever, daemon=True).start()
    return f"http://127.0.0.1:{port}"


def start_both(port):
    """Returns the settings that point the tool at them."""
    return {
        "TRENDS_URL": serve(port, "/history", history_page),
        "METERS_URL": serve(port + 1, "/intervals", intervals_page),
    }


if __name__ == "__main__":
    start_both(8601)
    time.sleep(600)
