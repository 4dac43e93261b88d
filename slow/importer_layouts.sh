#!/bin/sh
# Releases README.md's example of layouts, and a program that relies on their claims, in another
# project. It takes over a minute, so the gate doesn't run it. Run it from the project's top.
. test/support/importer.sh

add_package
release_example '## Layouts'
release_program layouts.stet
