"""The largest episode that the service takes, and the lowest limit on a slice's height."""
HEIGHT = 1_000_000
OLD_HEIGHT = 100
LIMITS = {"max_height": 100, "min_height": 30}


def bands(offset, height):
    return [{"top": top, "bottom": top + height} for top in range(offset, HEIGHT, 500)]


def episode(comment_count):
    return {
        "title": "화" * 200,
        "artist": "mina",
        "slice_heights": [OLD_HEIGHT] * (HEIGHT // OLD_HEIGHT),
        "panels": bands(0, 490),
        "balloons": bands(50, 90),
        "comments": [
            {"id": str(i), "slice": i // 5, "x": i % 7, "y": i * 37 % OLD_HEIGHT}
            for i in range(comment_count)
        ],
    }
