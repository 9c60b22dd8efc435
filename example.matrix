os: linux, macos, windows
node: 20, 22
arch: x64, arm64

[exclude]
os=windows, arch=arm64  # no runners
os=windows, arch=arm64, node=20
os=macos, os=windows
