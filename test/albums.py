# A large library: each of 24 months brings 1,250 files, and each file holds its own path. Months
# are counted from 0, and there's nothing before that.
from harness import pack

MONTHS, ALBUMS, TRACKS = 24, 125, 10


def titles_of(months):
    return {
        f"Album {month}-{album}": {
            path: path for path in (f"{month}/{album}/{track}" for track in range(TRACKS))
        }
        for month in months
        if month >= 0
        for album in range(ALBUMS)
    }


def files_of(months):
    return {path: text for files in titles_of(months).values() for path, text in files.items()}


# A pack that requires, adds and removes whole months.
def album_pack(name, month, size, requires, adds, removes):
    lists = files_of(requires), files_of(adds), files_of(removes)
    return pack(name, month + 1, *lists, size=size, titles=titles_of(adds))


# Each requires last month's albums, brings its own, and removes those that have had their months.
def monthly_packs(size, months_kept):
    return [album_pack(f"m{m}", m, size, [m - 1], [m], [m - months_kept]) for m in range(MONTHS)]
