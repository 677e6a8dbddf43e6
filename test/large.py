#!/usr/bin/env python3
"""Runs the built program on years of books, and on the largest documents that it accepts.

An argument sets the number of years.
"""
import datetime
import decimal
import http.client
import json
import os
import subprocess
import sys
import time

TOKEN = "a token that's only for this test"
START = datetime.date(2010, 1, 4)


def call(method, path, body=None, status=200):
    connection = http.client.HTTPConnection("127.0.0.1", int(os.environ["PORT"]))
    headers = {"authorization": f"Bearer {TOKEN}", "content-type": "application/json"}
    connection.request(method, path, None if body is None else json.dumps(body), headers)
    reply = connection.getresponse()
    text = reply.read()
    assert reply.status == status, (method, path, reply.status, text[:300])
    return json.loads(text, parse_float=decimal.Decimal) if text else None


def add(path, **fields):
    return call("POST", path, fields, 201)["id"]


def timed(path):
    began = time.monotonic()
    reply = call("GET", path)
    print(f"GET {path}: {time.monotonic() - began:.2f} s")
    return reply


def day(n):
    return str(START + datetime.timedelta(days=n))


def days(first, last):
    return {"first": day(first), "last": day(last)}


def busy_supplier(weeks):
    """Bills 40 products daily, with two problems a day. Only one of those is ever credited."""
    supplier = add("/suppliers", name="Busy")
    products = [
        add("/products", supplier_id=supplier, name=f"P{n}", unit="kilo", sizes={"kilos_per_crate": 6})
        for n in range(40)
    ]
    owed = 0
    for week in range(weeks):
        price = 2 + week % 5
        lines, credits = [], []
        for n in range(7 * week, 7 * week + 7):
            credited, forgotten = products[n % 20], products[20 + n % 20]
            for product in credited, forgotten:
                add("/problems", product_id=product, day=day(n), kind="missing",
                    quantity=1, unit="crate", ordered=5)
            lines += [
                dict(product_id=product, days=days(n, n), quantity=30, unit="kilo", unit_price=price)
                for product in products
            ]
            credits.append(dict(product_id=credited, quantity=6, unit="kilo", amount=6 * price))
            owed += 6 * price
        header = dict(supplier_id=supplier, number=f"{week}", days=days(7 * week, 7 * week + 6))
        add("/invoices", **header, lines=lines)
        add("/credit-notes", **header, lines=credits)
    return supplier, owed


def late_supplier(weeks):
    """Is a crate short every day, brings it the next, and bills just what it delivers."""
    supplier = add("/suppliers", name="Late")
    product = add("/products", supplier_id=supplier, name="P", unit="crate")
    for week in range(weeks):
        lines = []
        for n in range(7 * week, 7 * week + 7):
            problem = add("/problems", product_id=product, day=day(n), kind="missing",
                          quantity=1, unit="crate", ordered=5)
            if n < 7 * weeks - 1:
                add(f"/problems/{problem}/replacements", day=day(n + 1), quantity=1, unit="crate")
            lines.append(dict(product_id=product, days=days(n, n), quantity=5 if n else 4,
                              unit="crate", unit_price=20))
        add("/invoices", supplier_id=supplier, number=f"{week}",
            days=days(7 * week, 7 * week + 6), lines=lines)
    return supplier, 0


def butcher(weeks):
    """Replaces two kilos every other day, and weighs over. Half of those lines have no order."""
    supplier = add("/suppliers", name="Butcher")
    product = add("/products", supplier_id=supplier, name="P", unit="kilo")
    for first in range(0, 7 * weeks, 4):
        lines = [dict(product_id=product, days=days(n, n), quantity=5.3, unit="kilo", unit_price=20)
                 for n in range(first, first + 4)]
        lines[1]["ordered"] = 5
        for n in first, first + 2:
            problem = add("/problems", product_id=product, day=day(n), kind="refused",
                          quantity=2, unit="kilo", ordered=5)
            add(f"/problems/{problem}/replacements", day=day(n + 1), quantity=2, unit="kilo")
        add("/invoices", supplier_id=supplier, number=f"{first}",
            days=days(first, first + 3), lines=lines)
    return supplier, 0


def fishmonger(weeks):
    """Has a fish refused every day. A line for the week leaves three off, and four are credited."""
    supplier = add("/suppliers", name="Fishmonger")
    product = add("/products", supplier_id=supplier, name="P", unit="piece",
                  sizes={"average_piece_kilos": 1.2})
    for first in range(0, 7 * weeks, 7):
        for n in range(first, first + 7):
            add("/problems", product_id=product, day=day(n), kind="refused",
                quantity=1, unit="piece", ordered=6)
        header = dict(supplier_id=supplier, number=f"{first}", days=days(first, first + 6))
        line = dict(product_id=product, unit="kilo")
        add("/invoices", **header, lines=[dict(line, quantity=50, pieces=39, ordered=42, unit_price=20)])
        add("/credit-notes", **header, lines=[
            dict(line, days=days(n, n), quantity=(8 + n % 9) / 10, pieces=1, amount=2 * (8 + n % 9))
            for n in range(first, first + 4)])
    return supplier, 0


def largest_fishmonger():
    """Has counted lines at their limits. Of its 500 credit lines, one weighs each day's problem."""
    supplier = add("/suppliers", name="Largest fishmonger")
    product = add("/products", supplier_id=supplier, name="P", unit="piece",
                  sizes={"pieces_per_crate": 1000, "average_piece_kilos": 100})
    for n in range(366):
        add("/problems", product_id=product, day=day(n), kind="refused",
            quantity=9, unit="crate", ordered=10)
    header = dict(supplier_id=supplier, number="1", days=days(0, 365))
    line = dict(product_id=product, quantity=10000, unit="kilo", pieces=10000)
    add("/invoices", **header, lines=[dict(line, days=days(n, n), unit_price=10000) for n in range(366)])
    weighing = [dict(line, days=days(n, n), pieces=1, amount=10_000_000) for n in range(366)]
    add("/credit-notes", **header, lines=weighing + [dict(line, amount=10_000_000)] * 134)
    return supplier, 366 * 100_000_000 - 500 * 10_000_000


def overclaimed_line():
    """Has a year of refusals on one counted line. Credits weigh every other one as the whole line."""
    supplier = add("/suppliers", name="Overclaimed")
    product = add("/products", supplier_id=supplier, name="P", unit="piece",
                  sizes={"average_piece_kilos": 100})
    for n in range(366):
        add("/problems", product_id=product, day=day(n), kind="refused",
            quantity=27, unit="piece", ordered=27)
    header = dict(supplier_id=supplier, number="1", days=days(0, 365))
    line = dict(product_id=product, quantity=10000, unit="kilo")
    add("/invoices", **header, lines=[dict(line, pieces=366 * 27, unit_price=10000)])
    add("/credit-notes", **header, lines=[
        dict(line, days=days(n, n), pieces=27, amount=1) for n in range(0, 366, 2)])
    return supplier, 100_000_000 - 1


def generous_fishmonger():
    """Has 500 free lines for a year of kilos and pieces. Half of those wait, and a quarter are credited."""
    supplier = add("/suppliers", name="Generous")
    product = add("/products", supplier_id=supplier, name="P", unit="piece",
                  sizes={"average_piece_kilos": 1.2})
    line = dict(product_id=product, unit="kilo")
    for n in range(364):
        for kind, unit in ("missing", "kilo"), ("refused", "piece"):
            add("/problems", product_id=product, day=day(n + n // 14), kind=kind,
                quantity=2, unit=unit, ordered=10, ordered_unit="kilo")
        header = dict(supplier_id=supplier, number=f"{n}", days=days(n + n // 14, n + n // 14))
        if n % 2 == 0:
            add("/invoices", **header, lines=[dict(line, quantity=10, unit_price=10)])
        if n % 4 == 0:
            add("/credit-notes", **header, lines=[dict(amount=44)])

    # Every fifteenth day has no problem, so its lines are counted.
    add("/invoices", supplier_id=supplier, number="free", days=days(14, 374), lines=[
        dict(line, days=days(14 + n % 25 * 15, 14 + n % 25 * 15), quantity=(1700 + n) / 1000,
             pieces=1 + n % 3, unit_price=0) for n in range(500)])
    return supplier, 4 * 44  # No free line reaches the last two weeks.


def largest_supplier():
    """Has every number at its limit, and 500 credit lines that each cover a year of problems."""
    supplier = add("/suppliers", name="Largest")
    product = add("/products", supplier_id=supplier, name="P", unit="crate",
                  sizes={"pieces_per_crate": 1000, "kilos_per_crate": 100})
    for n in range(366):
        for kind in "missing", "refused":
            add("/problems", product_id=product, day=day(n), kind=kind,
                quantity=5000, unit="crate", ordered=10000, note="é" * 500)
    header = dict(supplier_id=supplier, number="1", days=days(0, 365))
    line = dict(product_id=product, quantity=10000, unit="crate")
    charged = [dict(line, days=days(n, n), unit_price=10000) for n in range(366)]
    add("/invoices", **header, lines=charged + [dict(line, unit_price=0)] * 134)
    add("/credit-notes", **header, lines=[dict(line, amount=10_000_000)] * 500)
    return supplier, (366 - 134) * 100_000_000 - 500 * 10_000_000


def wholesaler(count):
    """Owes the most that a line can charge on each of many products, which have the longest names."""
    supplier = add("/suppliers", name="Wholesaler")
    lines = []
    for n in range(count):
        product = add("/products", supplier_id=supplier, name=f"{n:é>100}", unit="crate")
        add("/problems", product_id=product, day=day(0), kind="missing",
            quantity=10000, unit="crate", ordered=10000)
        lines.append(dict(product_id=product, quantity=10000, unit="crate", unit_price=10000))
    for first in range(0, count, 500):
        add("/invoices", supplier_id=supplier, number=f"{first}", days=days(0, 0),
            lines=lines[first:first + 500])
    return supplier, count * 100_000_000


def wait_for_server():
    for _ in range(300):
        try:
            return call("GET", "/suppliers")
        except ConnectionError:
            time.sleep(0.1)
    sys.exit("the server didn't start")


server = subprocess.Popen([os.environ["PROGRAM"]], env=dict(os.environ, ADMIN_TOKEN=TOKEN))
try:
    wait_for_server()
    years = int(sys.argv[1]) if len(sys.argv) > 1 else 3
    weeks = 52 * years
    expected = [busy_supplier(weeks), late_supplier(weeks), butcher(weeks), fishmonger(weeks),
                largest_supplier()]
    for supplier, owed in expected:
        statement = timed(f"/suppliers/{supplier}/statement")
        assert statement["owed"] == owed, (statement["owed"], owed)
        assert statement["unmatched_credits"] == [] and not statement["is_estimate"]
    assert timed("/problems/1")["status"] == "settled"
    unchecked = timed(f"/suppliers/{expected[2][0]}/statement?status=replacement_unchecked")
    assert [each["invoices_to_check"] for each in unchecked["problems"]] == [
        [f"{first}"] for first in range(0, 7 * weeks, 4)]
    reminders = timed("/reminders")["items"]
    owing = [(supplier, owed) for supplier, owed in expected if owed]
    assert [(each["supplier"]["id"], each["total"]) for each in reminders] == owing

    # A write-off has to match the largest books too, and changes no other claim.
    entry = next(each for each in statement["problems"] if each["owed"])
    call("PUT", f"/problems/{entry['id']}/write-off", status=204)
    assert timed(f"/suppliers/{supplier}/statement")["owed"] == owed - entry["owed"]

    for supplier, owed in largest_fishmonger(), overclaimed_line(), generous_fishmonger():
        statement = timed(f"/suppliers/{supplier}/statement")
        assert statement["owed"] == owed and statement["is_estimate"], (statement["owed"], owed)

    count = 1000 * years
    supplier, owed = wholesaler(count)
    reminder = timed(f"/suppliers/{supplier}/reminder")
    assert reminder["short_text"] == (
        f"Bonjour, avoirs en attente : {count} produits {owed},00 €. Total : {owed},00 € HT. Merci.")
    assert timed("/reminders")["items"][-1] == reminder
finally:
    server.terminate()
    server.wait()
