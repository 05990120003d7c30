#!/bin/sh
echo "Icons by the Design Team, under CC BY 4.0."
