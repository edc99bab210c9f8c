#!/usr/bin/env python3
"""Reads printed quizzes and keys as a solver would, from their English alone.

The proofs are about the program's own data, and this checks the words that stand for it. It shares
no code with the program. A sentence becomes a test of a list of answers, such as "ABBED".
"""
import copy
import itertools
import os
import random
import re
import subprocess

LETTERS = "ABCDE"
WHAT = r"((?:not )?(?:a vowel|vowels|[A-E](?:(?:, | or )[A-E])*))"
PLACES = r"(Q\d+(?:(?:, | and | or |–)Q\d+)*)"


def letters(text):
    named = set("AE") if "vowel" in text else set(re.findall(r"\b[A-E]\b", text))
    return set(LETTERS) - named if text.startswith("not ") else named


def places(text):
    runs = re.findall(r"Q(\d+)(?:–Q(\d+))?", text)
    return [number - 1 for low, high in runs for number in range(int(low), int(high or low) + 1)]


def gap(first, second):
    return abs(ord(first) - ord(second))


def read_question(prompt, me, size):
    """Returns a function from a list of answers to the labels that would be true."""
    def matching(answers, among):
        if "same answer as this one" in prompt:
            return [at for at in among if answers[at] == answers[me] and (at != me or "This one counts" in prompt)]
        wanted = letters(prompt.split("answered")[1])
        return [at for at in among if answers[at] in wanted]

    if m := re.match(r"Which is the (first|last|nearest later|nearest earlier) question ", prompt):
        order = {"first": range(size), "last": range(size - 1, -1, -1),
                 "nearest later": range(me + 1, size), "nearest earlier": range(me - 1, -1, -1)}[m[1]]
        return lambda answers: [f"Q{at + 1}" for at in matching(answers, order)[:1]] or ["none"]
    if m := re.match(r"How many (?:questions|of questions (\d+) to (\d+)) ", prompt):
        among = range(int(m[1]) - 1, int(m[2])) if m[1] else range(size)
        return lambda answers: [str(len(matching(answers, among)))]
    if prompt.startswith("Which of these questions "):
        return lambda answers: [f"Q{at + 1}" for at in matching(answers, range(size))]
    if m := re.fullmatch(r"What is the answer to question (\d+)\?", prompt):
        return lambda answers: [answers[int(m[1]) - 1]]
    if m := re.fullmatch(r"How many letters is this answer from the answer to question (\d+)\?", prompt):
        return lambda answers: [str(gap(answers[me], answers[int(m[1]) - 1]))]
    m = re.fullmatch(r"Which letter is (?:never the answer|the answer exactly (once|twice|\d+)(?: times)?)\?", prompt)
    times = int({None: 0, "once": 1, "twice": 2}.get(m[1], m[1]))
    return lambda answers: [letter for letter in LETTERS if answers.count(letter) == times]


def read_statement(text, size):
    """Reads what the key says that a choice says."""
    if m := re.fullmatch(r"there is no (\w+)(?: (after|before) (Q\d+))?", text):
        among, wanted = searched(m[2], m[3], size), letters(m[1])
        return lambda answers: not any(answers[at] in wanted for at in among)
    if m := re.fullmatch(rf"the (first|last) (\w+)(?: (after|before) (Q\d+))? is {PLACES}(, or there is none)?", text):
        among, wanted = searched(m[3], m[4], size)[::1 if m[1] == "first" else -1], letters(m[2])
        results = places(m[5]) + ([None] if m[6] else [])
        return lambda answers: next((at for at in among if answers[at] in wanted), None) in results
    if m := re.fullmatch(rf"(no|none|exactly [\d, or]+) (?:answers?|of {PLACES}) (?:is|are) {WHAT}", text):
        counts = [int(count) for count in re.findall(r"\d+", m[1])] or [0]
        among, wanted = places(m[2]) if m[2] else range(size), letters(m[3])
        return lambda answers: sum(answers[at] in wanted for at in among) in counts
    if m := re.fullmatch(r"(Q\d+) is \d letters? from .*", text):
        gaps, other = re.findall(r"(\d) letters? from ([A-E])", text), places(m[1])[0]
        return lambda answers: any(gap(answers[other], letter) == int(far) for far, letter in gaps)
    if m := re.fullmatch(rf"{PLACES} is {WHAT}", text):
        among, wanted = places(m[1]), letters(m[2])
        return lambda answers: any(answers[at] in wanted for at in among)
    parts = re.split(r"(?:, | or )(?=the |there |exactly |no answer|Q\d+ is )", text)
    assert len(parts) > 1, f"can't read: {text}"
    options = [read_statement(part, size) for part in parts]
    return lambda answers: any(option(answers) for option in options)


def searched(side, label, size):
    if side is None:
        return range(size)
    return range(places(label)[0] + 1, size) if side == "after" else range(places(label)[0])


def read_candidates(text, size):
    """Reads a "could be" as the questions that it's about, those that it names, and its letters."""
    if m := re.fullmatch(rf"(?:then )?(?:(?:among {PLACES}, )?only {PLACES}|none of {PLACES}|no answer) could be {WHAT}", text):
        return places(m[1] or m[3] or "") or range(size), places(m[2] or ""), letters(m[4])


def read_facts(text, size):
    """Reads a flat assertion as (place, possible letters) pairs.

    It takes the words as they stand, with no help from the sentences around them. So "only" is
    about the whole quiz, unless they name a part of it.
    """
    if candidates := read_candidates(text, size):
        among, named, wanted = candidates
        return [(at, set(LETTERS) - wanted) for at in among if at not in named]
    clause = rf"{PLACES} (?:is|are|would be) {WHAT}"
    assert re.fullmatch(rf"{clause}(?:, (?:and )?{clause})*", text), f"can't read: {text}"
    return [(at, letters(what)) for named, what in re.findall(clause, text) for at in places(named)]


def hold(facts, answers):
    return all(answers[at] in allowed for at, allowed in facts)


def is_look_ahead(paragraph):
    """A look-ahead is a paragraph with a second "If"."""
    return ". If " in paragraph


class TooEarly(AssertionError):
    """The key uses something that it hasn't established yet."""


class Reader:
    """Follows a key with a pencil, and believes only what has been shown so far."""

    def __init__(self, sheet):
        rows = re.findall(r"^Q\d+ +(.*)\n +(.*)", sheet, re.M)
        self.size = len(rows)
        self.true_labels = [read_question(prompt, me, self.size) for me, (prompt, _) in enumerate(rows)]
        self.labels = [dict(re.findall(r"\(([A-E])\) (\w+)", row)) for _, row in rows]
        self.board = [set(LETTERS) for _ in rows]

    def is_right(self, at, answers):
        return self.labels[at][answers[at]] in self.true_labels[at](answers)

    def left(self, at, supposed):
        return self.board[at].intersection(*(guess for place, guess in supposed if place == at))

    def require_known(self, facts, supposed=()):
        for at, allowed in facts:
            if not self.left(at, supposed) <= allowed:
                raise TooEarly(f"Q{at + 1} is used too early")

    def says(self, chosen, text, trials):
        """Checks that the choices say this, and returns it as a test."""
        (at, among), statement = chosen, read_statement(text, self.size)
        for answers in trials:
            if answers[at] in among and (len(among) == 1 or self.is_right(at, answers)):
                assert statement(answers) == self.is_right(at, answers), f"misquoted, as {answers} shows"
        return statement

    def follow(self, paragraph, trials):
        sentences = paragraph.removesuffix(".").split(". ")
        leftovers = sentences.pop() if sentences[-1].startswith("That leaves") else ""
        is_refutation = sentences[0].startswith("If ")
        chosen, statements, cited, found = [], [], [], None
        for sentence in sentences:
            if m := (re.fullmatch(r"If (.*?), then (.*)", sentence)
                     or re.fullmatch(r"(Q\d+ is .*?), (?:which says that|so) (.*)", sentence)
                     or re.fullmatch(r"Whatever (Q\d+) is, (.*)", sentence)):
                choice = read_facts(m[1], self.size)[0] if " is " in m[1] else (places(m[1])[0], set(LETTERS))
                if is_refutation:
                    assert choice[1] <= self.board[choice[0]], f"{m[1]} has been crossed out"
                if chosen:
                    forcing = [answers for answers in trials if statements[0](answers)]
                    assert all(hold([choice], answers) for answers in forcing), "that isn't forced"
                chosen.append(choice)
                statements.append(self.says(choice, m[2], trials))
                said = m[2]
            elif m := re.fullmatch(r"(?:So|Either way,|In each case,) (.*)", sentence):
                found = read_facts(m[1], self.size)
            elif sentence != "But there is no such letter":
                evidence = re.fullmatch(r"(?:But|We know that) (.*)", sentence)[1]
                cited = read_facts(evidence, self.size)
                if candidates := read_candidates(evidence, self.size):
                    _, named, wanted = candidates
                    for at in named:
                        assert self.left(at, chosen) & wanted, f"Q{at + 1} couldn't be that"

        found = found or read_facts(said, self.size)
        if is_refutation:
            at, refuted = chosen[0]
            assert found == [(at, set(LETTERS) - refuted)]
            for letter in refuted:
                self.require_known(cited, [(at, {letter})] + chosen[1:])
        else:
            self.require_known(chosen + cited)

        for answers in trials:
            if hold(chosen + cited, answers) and all(self.is_right(at, answers) for at, _ in chosen):
                assert hold(found, answers), f"that doesn't follow, as {answers} shows"

        assert any(not self.board[at] <= allowed for at, allowed in found), "that's nothing new"
        for at, allowed in found:
            self.board[at] &= allowed
        self.require_known([(int(number) - 1, {letter}) for letter, number in re.findall(r"(\w) for Q(\d+)", leftovers)])

    def could_follow(self, paragraph):
        """Reports whether all that a later paragraph cites is known already."""
        try:
            copy.deepcopy(self).follow(paragraph.partition(" That leaves ")[0], [])
        except TooEarly:
            return False
        return True


def check(size, seed, level=None):
    command = [os.environ["PROGRAM"], "--questions", str(size), "--seed", str(seed), "--key"]
    command += ["--level", level] if level else []
    sheet, key = subprocess.check_output(command, encoding="utf-8").split("The key, in solving order\n")
    reader = Reader(sheet)
    sections = [section.replace("\n       ", " ").split("\n     - ") for section in key.strip().split("\n\n")]
    headings = [read_facts(section[0].split(maxsplit=1)[1], size) for section in sections]
    solution = "".join(min(allowed) for _, allowed in sorted(sum(headings, [])))
    assert len(solution) == reader.size == size

    for at, labels in enumerate(reader.labels):
        true = [letter for letter in LETTERS if labels[letter] in reader.true_labels[at](solution)]
        assert true == [solution[at]], f"Q{at + 1} has the true choices {true}"

    # Try every list for the smallest quizzes, and for the others, lists that are near the solution.
    if size == 5:
        trials = ["".join(answers) for answers in itertools.product(LETTERS, repeat=size)]
    else:
        rng = random.Random(seed)
        trials = [solution] + ["".join(rng.choice(LETTERS) if rng.random() < change else letter for letter in solution)
                               for change in (0.1, 0.3, 1) for _ in range(100)]
    assert {answers for answers in trials if all(reader.is_right(at, answers) for at in range(size))} == {solution}

    for heading, (_, *paragraphs) in zip(headings, sections):
        for at, paragraph in enumerate(paragraphs):
            try:
                next_plain = next((later for later in paragraphs[at:] if not is_look_ahead(later)), None)
                if is_look_ahead(paragraph) and next_plain:
                    assert not reader.could_follow(next_plain), "that could have come later"
                assert "That leaves" not in paragraph or at == len(paragraphs) - 1, "that doesn't end its section"
                reader.follow(paragraph, trials)
            except AssertionError as error:
                raise SystemExit(f"{size} questions, seed {seed}, level {level}: {error}\n{paragraph}")
        reader.require_known(heading)

    for section in {"easy": sections, "medium": sections[:1]}.get(level, []):
        assert not any(is_look_ahead(paragraph) for paragraph in section), f"{command} looks ahead"


for size, seeds in [(5, 40), (7, 40), (10, 60), (17, 20), (30, 20)]:
    for seed in range(seeds):
        check(size, seed)

for size, seeds in [(5, 8), (10, 12), (17, 4), (30, 3)]:
    for seed, level in itertools.product(range(seeds), ["easy", "medium", "hard"]):
        check(size, seed, level)

# In these, look-aheads follow the paragraph that gives their section's answer.
check(5, 152)
check(7, 5896)
check(10, 2525, "hard")

# In these, cutting one look-ahead short leads to another's being cut short.
check(5, 15)
check(7, 2612)
