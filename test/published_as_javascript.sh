#!/bin/sh
# The rules' tests run as native code, but a player's moons are made by the page's JavaScript.
exec stet test --js site/src/rules/published.tests
