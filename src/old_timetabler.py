"""The Python side of old_timetabler.stet, which passes each call on to the school's old module."""
from __future__ import annotations

import timetabler
from stet import Request


def school_of(request: Request) -> timetabler.School:
    overruns = [(overrun.paper, overrun.next, overrun.reach) for overrun in request.overruns]
    return timetabler.School(
        request.paper_count, request.enrollments, request.together, request.days, request.desks, request.allowed, overruns
    )


def draft(request: Request) -> list[int] | None:
    try:
        return timetabler.draft(school_of(request))
    except timetabler.NoTimetable:
        return None


def improve(request: Request, draft: list[int]) -> list[int]:
    return timetabler.improve(school_of(request), draft)
