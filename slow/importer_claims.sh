#!/bin/sh
# Releases a program that relies on the package's claims in another project.
exec sh slow/importer.sh main.stet
