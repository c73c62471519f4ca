import json
import ./shapes { across, box, from_top, line }

test "rings may be side by side, or one inside another" {
  lines = [box(100, 10, 10, 200, 200), box(200, 50, 50, 90, 90), box(100, 201, 10, 300, 200)]
  expect Contours.of(lines + [across(0, 300)]) is not none
}

test "lines that cross, or only touch, are refused" {
  height = each(100, 200)
  ring = box(100, 10, 10, 200, 200)
  expect Contours.of([ring, box(height, 150, 150, 250, 250)]) is none
  expect Contours.of([ring, box(height, 200, 200, 250, 250)]) is none
  expect Contours.of([ring, across(height, 200)]) is none
  expect Contours.of([ring, ring]) is none
}

test "a figure of eight is refused" {
  expect Contours.of([line(100, [(10, 10), (90, 90), (90, 10), (10, 90), (10, 10)])]) is none
}

test "a ring that doubles back along itself is refused, and a thin one isn't" {
  corners = each(
    [(10, 10), (20, 10), (30, 10), (10, 10)],
    [(20, 10), (10, 10), (30, 10), (20, 10)],
    [(10, 10), (30, 50), (20, 30), (10, 10)],
    [(10, 10), (10, 10), (30, 10), (10, 10)],
    [(10, 10), (10, 10), (10, 10), (10, 10)],
  )
  expect Contours.of([line(100, corners)]) is none
  expect Contours.of([line(100, [(10, 10), (20, 11), (30, 10), (10, 10)])]) is not none
}

test "a line with a spike of no width is refused, and one with a sharp turn isn't" {
  expect Contours.of([line(100, [(0, 50), (90, 50), (60, 50), (60, 0)])]) is none
  expect Contours.of([line(100, [(0, 50), (90, 50), (60, 49), (60, 0)])]) is not none
}

test "a contour can't stop in the middle of the sheet, or enter the open sea" {
  expect Contour.through([from_top(0, 50), from_top(100, 60), from_top(200, 0)], 100) is not none
  expect Contour.through([from_top(0, 50), from_top(100, 60), from_top(200, 50)], 100) is none
  expect Contour.through([from_top(0, 50), from_top(100, 395), from_top(600, 50)], 100) is none
  expect Contour.through([from_top(0, 50), from_top(100, 60), from_top(100, 400)], 100) is none
  expect Contour.through([from_top(50, 50), from_top(100, 60), from_top(50, 50)], 100) is none
}

test "crossing contours can't be read from a file either" {
  apart = json.encode([across(0, 300), box(100, 10, 10, 200, 200)])
  crossing = json.encode([across(0, 100), box(100, 10, 10, 200, 200)])
  expect json.try_decode<Contours>("\{\"lines\":{apart}}") is not none
  expect json.try_decode<Contours>("\{\"lines\":{crossing}}") is none
}
