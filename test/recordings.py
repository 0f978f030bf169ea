"""Reads the program's recordings, with none of its own code."""
import struct
import wave

WIDTH, HEIGHT = 504, 130
HIDDEN, WAITING, SINGING, SUNG = range(4)


def read_sound(path):
    with wave.open(path) as file:
        assert file.getparams()[:3] == (1, 2, 22050)
        return file.readframes(file.getnframes())


def read_images(path):
    """Yields the duration in frames, the rectangle and the compressed pixels of each GIF image."""
    with open(path, "rb") as file:
        assert struct.unpack("<6sHHB50x", file.read(61)) == (b"GIF89a", WIDTH, HEIGHT, 0xF3)
        while (kind := file.read(1)) == b"!":
            hundredths, *rectangle = struct.unpack("<3xH3x4H2x", file.read(18))
            compressed = b""
            while size := file.read(1)[0]:
                compressed += file.read(size)
            yield hundredths // 2, rectangle, compressed
        assert kind + file.read() == b";"


def read_frames(path):
    """Returns the whole picture for each fiftieth of a second, with a byte for each pixel."""
    canvas, frames = bytearray(WIDTH * HEIGHT), []
    for duration, (left, top, width, height), compressed in read_images(path):
        pixels = expand(compressed)
        assert len(pixels) == width * height
        for y in range(height):
            at = (top + y) * WIDTH + left
            canvas[at : at + width] = pixels[y * width : (y + 1) * width]
        frames += [bytes(canvas)] * duration
    return frames


def tile_rows(frame, top, height):
    return frame[top * 10 * WIDTH : (top + height) * 10 * WIDTH]


def text_row(frame, row):
    """The pixels of one of the four text rows."""
    return tile_rows(frame, 3 * row + 1, 2)


def dot_row(frame, row):
    """The pixels just above a text row, where its count's dots go."""
    return tile_rows(frame, 3 * row, 1)


def expand(compressed):
    bits, width, pixels = int.from_bytes(compressed, "little"), 5, bytearray()
    while (code := bits & ((1 << width) - 1)) != 17:
        assert bits, "the end code is missing"
        bits >>= width
        if code == 16:
            strings, previous, width = [bytes([color]) for color in range(18)], b"", 5
            continue
        current = previous + previous[:1] if code == len(strings) else strings[code]
        if previous:
            strings.append(previous + current[:1])
        width = min(len(strings).bit_length(), 12)
        pixels += current
        previous = current
    return pixels
