#!/usr/bin/env python3
"""Fails for an exported query that src/privacy.stet doesn't cover, unless it's listed here.

A query is covered by a function there that calls it on two boards which look alike, and claims that
the outcomes are identical. This looks for that function, and `stet prove` proves it.
"""
import pathlib
import re
import sys

# Each query that has no such proof, and why it tells a member nothing of another's hidden post.
EXCEPTIONS = {
    "account.is_admin": "It's given only the caller, and no saved data.",
    "account.is_editor": "It's given only the caller, and no saved data.",
    "account.my_name": "It reads only the caller's name.",
    "links.board_names": "It reads only the setting HOSTS, and no saved data.",
    "people.list": "It's only for admins, and reads only accounts and names.",
    "posts.own_hidden": "It's meant to tell an author of their own hidden posts. It's proved to list "
    "no others, and src/visibility.tests checks that it says nothing of them.",
}

SRC = pathlib.Path(__file__).resolve().parent.parent / "src"


def code_of(path):
    return re.sub(r'("(?:\\.|[^"\\\n])*")|//.*', r"\1", path.read_text(encoding="utf-8"))


def exported_queries(module, code):
    part_of = re.search(r"^part of (\w+)", code, re.M)
    names = re.findall(r"\bexport\s+(?:\w+\s+)*?query\s+(\w+)", code)
    return {f"{part_of[1] if part_of else module}.{name}" for name in names}


def covered_queries(privacy):
    paths = {path.split("/")[-1]: path for path in re.findall(r"^import \./([\w/]+)", privacy, re.M)}
    covered = set()
    for function in re.findall(r"^pub fn .*?^}", privacy, re.M | re.S):
        text = " ".join(function.split())
        call = re.search(r"in_a = outcome\(\(\) => ((\w+)\.(\w+)\([\w, ]*\))\)", text)
        if not call or not re.search(r"^  claim result$", function, re.M):
            continue
        call_on_b = re.sub(r"\ba\b", "b", call[1])
        needed = [
            "proved require a.looks_like(b, user.id)",
            f"in_b = outcome(() => {call_on_b})",
            "identical(in_a, in_b)",
        ]
        if all(piece in text for piece in needed):
            covered.add(f"{paths.get(call[2])}.{call[3]}")
    return covered


def problems(modules):
    queries = {query for module, code in modules.items() for query in exported_queries(module, code)}
    covered = covered_queries(modules["privacy"])
    excepted = {query for query, reason in EXCEPTIONS.items() if reason.strip()}
    for query in sorted(queries - covered - excepted):
        yield f"{query} is neither covered in src/privacy.stet nor listed as an exception, with its reason"
    for query in sorted(excepted - (queries - covered)):
        yield f"{query} is listed as an exception, but isn't a query that needs one"
    if not re.search(r"^import \./privacy\b", modules["routes"], re.M):
        yield "src/routes.stet doesn't import src/privacy.stet, which is only proved if it does"


modules = {path.relative_to(SRC).with_suffix("").as_posix(): code_of(path) for path in SRC.rglob("*.stet")}
if found := list(problems(modules)):
    sys.exit("\n".join(found))

# The check itself has to notice a new query, and a proof that no longer says what it should.
added = modules["talk"] + "\nexport query total(db: State) -> Int { 0 }\n"
assert [it.split()[0] for it in problems({**modules, "talk": added})] == ["talk.total"]
for was, now in [("library.list(user, b)", "library.list(user, a)"), ("claim result", "claim true")]:
    weakened = modules["privacy"].replace(was, now)
    assert "library.list" in [it.split()[0] for it in problems({**modules, "privacy": weakened})]
