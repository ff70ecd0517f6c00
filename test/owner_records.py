"""The owner's records of a second site, each as its speeds and directions from 1 March 2026.

make_readings.py can't make these, and the owner's figures hold for just these readings. They're
written out because examples.jsonl, where they came from, is rewritten or removed between tickets.
"""
from datetime import datetime

from harness import HOUR, Reading


def every(apart, flows):
    start = datetime(2026, 3, 1)
    return [
        Reading(f"{(start + i * apart).isoformat()}Z", *flow.split(","))
        for i, flow in enumerate(flows.split())
    ]


THREE_WEEKS = every(2 * HOUR, """
0.54,239.5 1.25,339.7 1.48,354.3 0.39,52.4 0.76,145.3 0.69,176.9 0.46,287.3 1.7,335.8 2.07,352.6
0.77,12.9 0.91,149.2 1.29,169.9 0.78,191.2 0.85,331.3 1.71,351.0 0.95,10.9 0.63,139.0 1.03,165.4
0.46,211.2 1.16,329.8 2.2,347.2 1.46,355.8 0.48,143.4 1.38,164.6 1.11,176.1 0.27,295.1 1.8,349.1
1.49,357.1 0.29,107.1 1.14,165.9 0.89,181.6 0.58,322.2 2.04,342.3 2.07,352.9 0.28,44.9 1.38,161.0
1.42,169.5 0.19,173.2 1.5,347.3 2.0,352.5 0.52,26.3 1.2,163.2 1.27,171.6 0.26,248.1 1.72,339.9
2.36,347.6 0.98,351.8 1.2,160.3 1.63,165.9 0.62,163.1 1.12,346.6 2.32,350.5 1.19,358.0 0.99,161.9
1.54,165.8 0.66,177.7 1.14,337.6 2.38,343.5 1.46,346.2 0.81,163.5 1.89,164.9 1.07,163.6 0.78,356.3
2.38,348.4 1.93,348.8 0.5,138.3 1.87,165.3 1.18,166.1 0.55,329.5 2.26,340.5 2.04,344.1 0.21,169.1
1.91,163.5 1.5,158.0 0.43,353.2 2.21,345.2 2.42,347.5 0.41,13.7 1.68,159.2 1.67,161.5 0.13,281.9
1.81,338.2 2.44,341.7 0.55,341.9 1.69,161.6 1.77,159.0 0.24,116.5 1.92,346.0 2.71,345.4 1.16,351.0
1.4,160.1 2.0,159.9 0.64,161.1 1.27,337.8 2.35,337.9 1.36,343.2 1.2,156.0 1.98,159.0 0.78,141.2
1.41,347.1 2.7,343.5 2.04,346.9 0.57,139.9 2.14,155.5 1.23,158.1 0.73,328.7 2.02,334.0 1.83,335.3
0.31,145.1 2.06,158.4 1.39,150.5 0.76,345.1 2.4,341.0 2.53,344.2 0.64,7.2 1.81,153.9 1.72,153.1
0.11,193.1 1.5,330.2 2.11,335.0 0.59,346.9 1.7,154.3 1.78,153.9 0.11,71.2 1.87,339.0 2.64,340.6
1.36,349.7 1.08,137.9 1.81,152.6 0.85,164.1 0.94,319.0 1.89,330.1 1.36,339.7 0.85,139.4 1.83,151.8
0.66,157.3 1.12,331.4 2.38,336.6 2.15,344.1 0.54,66.3 1.73,149.0 1.45,156.2 0.28,253.1 1.35,325.7
1.69,340.1 0.33,32.8 1.48,142.0 1.38,151.1 0.31,306.8 1.78,330.3 2.38,341.2 1.2,358.0 1.08,138.0
1.61,151.7 0.78,174.5 0.78,308.3 1.66,334.3 1.22,358.0 0.73,120.9 1.51,150.4 0.51,174.2 0.92,314.2
2.11,335.4 2.04,348.2 0.65,46.7 1.35,148.7 1.26,164.0 0.48,215.8 1.1,325.1 1.79,349.7 0.76,24.0
1.1,142.2 1.3,163.6 0.45,238.5 1.39,326.3 2.41,344.0 1.53,1.5 0.75,127.6 1.64,153.9 1.24,178.1
0.58,289.0 1.81,341.4 1.69,358.2 0.57,93.9 1.5,160.6 1.11,178.5 0.59,304.7 2.14,336.7 2.5,350.1
0.69,28.5 1.56,160.5 1.59,167.9 0.63,192.9 1.37,339.0 2.36,349.5 1.03,11.4 1.17,150.7 1.7,167.5
0.95,200.7 1.49,329.1 2.75,344.1 1.85,359.3 0.9,139.6 2.13,162.7 1.4,171.8 0.6,322.9 2.58,348.3
2.15,356.7 0.49,115.6 1.93,164.7 1.58,175.5 0.56,306.3 2.61,340.6 2.74,351.6 0.37,42.7 2.02,160.4
2.11,166.1 0.45,183.9 2.19,345.6 2.96,352.3 0.91,7.1 1.75,159.3 2.24,168.5 0.68,187.5 1.94,336.2
3.16,344.9 1.43,357.7 1.49,159.0 2.43,162.3 1.3,169.4 1.44,341.5 3.25,347.5 2.05,353.2 0.96,148.0
2.48,163.4 1.56,168.9 0.94,323.9 3.08,341.1 2.45,346.2 0.58,143.5 2.57,161.5 1.81,162.4 0.59,330.9
2.94,344.8 2.93,350.6 0.34,51.9 2.33,159.5 2.33,168.1 0.26,235.2 2.45,337.2 2.92,342.6 0.61,359.5
2.07,158.8
""")

MONTH = every(4 * HOUR, """
0.54,239.5 1.49,359.6 0.75,156.0 0.55,272.5 2.15,352.9 0.88,146.4 0.72,189.1 1.79,350.5 0.66,140.5
0.56,213.6 2.24,347.1 0.49,136.1 1.11,176.0 1.82,348.7 0.32,119.3 0.89,181.3 2.1,344.2 0.33,56.8
1.33,168.3 1.59,346.4 0.48,20.9 1.27,174.8 1.7,337.4 0.89,356.7 1.62,165.8 1.12,345.2 1.21,357.6
1.67,168.9 1.2,336.0 1.57,347.8 1.83,164.3 0.87,352.8 1.83,350.1 1.81,162.3 0.61,333.3 2.09,345.1
1.89,163.8 0.43,10.3 2.36,347.7 1.8,162.5 0.03,143.2 2.38,340.6 1.67,162.0 0.14,101.2 2.73,344.8
1.39,156.5 0.48,167.5 2.4,338.7 1.12,160.7 0.74,145.9 2.61,342.5 0.61,140.7 1.23,157.8 2.09,333.7
0.29,139.4 1.3,153.9 2.36,341.0 0.42,13.5 1.79,158.6 1.6,329.4 0.5,344.3 1.77,156.0 1.8,340.8
1.46,351.1 1.85,156.0 0.89,327.9 1.22,340.0 1.84,152.1 1.05,332.2 2.13,343.8 1.73,149.0 0.32,261.3
1.66,337.1 1.53,145.2 0.36,309.0 2.4,339.2 1.0,132.8 0.68,173.3 1.7,336.1 0.78,119.0 0.55,179.3
2.07,334.7 0.66,43.9 1.37,166.2 1.16,324.9 0.82,23.8 1.23,162.8 1.53,327.8 1.57,2.4 1.69,160.8
0.54,284.6 1.73,0.1 1.47,158.3 0.58,295.6 2.4,351.5 1.46,153.1 0.68,188.4 2.48,351.1 1.21,146.2
0.69,199.4 2.86,346.9 0.84,140.1 1.44,173.3 2.53,349.8 0.49,113.1 1.55,178.1 2.55,341.1 0.32,34.4
2.09,167.1 2.14,343.3 0.92,16.8 2.21,169.6 1.95,336.9 1.51,357.1 2.38,162.9 1.38,341.2 2.13,357.2
2.54,164.0 0.87,322.9 2.49,346.9 2.45,161.6 0.39,332.8 2.92,349.3 2.32,160.0 0.25,228.5 3.01,343.9
2.14,158.9 0.38,150.4 3.48,345.8 1.75,156.9 1.04,174.8 2.94,338.4 1.22,155.6 1.08,156.3 3.16,342.5
0.67,143.3 1.58,164.2 2.46,335.3 0.37,130.8 1.53,149.9 2.55,339.2 0.45,30.5 1.92,158.4 1.55,329.2
0.61,1.3 1.65,154.4 1.79,338.6 1.25,356.1 1.77,153.8 0.84,314.7 1.19,346.2 1.54,150.6 0.93,326.5
1.88,346.7 1.5,146.9 0.26,262.9 1.43,338.8 1.17,138.6 0.41,320.7 1.88,340.1 0.8,128.7 0.51,180.6
1.2,332.1 0.64,124.0 0.04,166.2 1.72,332.6 0.49,59.2 0.74,160.1 0.71,318.9 0.57,45.1 0.36,160.6
1.16,323.0 0.83,10.1 0.79,158.1 0.31,272.5 1.01,6.6 0.56,152.2 0.63,300.7 1.59,0.3 0.9,152.8
0.47,207.4
""")

WEEK = every(HOUR, """
0.54,239.5 0.65,316.3 1.29,333.9 1.56,344.6 1.54,359.3 1.04,13.7 0.55,50.1 0.52,126.3 0.83,148.5
0.83,170.3 0.74,178.8 0.5,211.0 0.49,279.7 1.03,323.3 1.62,335.6 2.11,344.7 2.11,352.5 1.56,3.0
0.85,16.4 0.41,101.2 0.95,149.9 1.21,165.3 1.32,172.3 1.14,176.3 0.77,191.3 0.37,236.0 0.83,331.6
1.4,342.3 1.78,351.3 1.59,358.7 0.95,10.5 0.45,59.3 0.66,146.4 0.94,156.7 1.0,169.6 0.83,177.8
0.54,207.5 0.41,300.2 1.06,329.6 1.8,340.0 2.21,348.9 2.1,352.0 1.46,358.6 0.62,15.2 0.5,134.8
1.16,157.4 1.27,167.6 1.4,168.2 1.12,176.0 0.58,184.0 0.25,297.5 1.11,343.7 1.78,349.3 1.91,352.2
1.64,359.3 0.78,11.5 0.36,110.8 0.94,157.4 1.24,167.9 1.19,173.9 0.95,181.6 0.5,207.3 0.48,321.7
1.38,338.1 2.15,341.6 2.37,349.5 1.99,350.5 1.2,358.5 0.23,56.7 0.81,155.9 1.43,162.5 1.61,168.0
1.43,169.1 1.02,168.3 0.22,208.9 0.72,338.2 1.55,347.0 2.12,351.1 2.14,354.4 1.43,359.8 0.53,9.3
0.6,149.1 1.13,161.1 1.46,168.1 1.29,170.9 0.79,178.6 0.24,223.1 0.88,332.3 1.69,340.9 2.26,344.0
2.34,345.5 1.88,350.5 0.83,357.6 0.39,137.8 1.25,161.7 1.6,162.1 1.7,162.4 1.18,166.1 0.64,156.7
0.31,350.9 1.21,348.7 2.05,348.9 2.35,350.3 2.03,355.0 1.18,357.8 0.16,42.6 1.06,160.6 1.56,167.8
1.57,166.5 1.31,170.7 0.71,168.7 0.31,303.6 1.18,337.8 2.04,342.9 2.6,344.4 2.28,345.6 1.57,351.9
0.33,1.3 0.9,160.6 1.54,164.1 1.8,164.1 1.72,163.0 1.07,160.1 0.2,139.3 0.83,351.2 1.75,348.4
2.29,347.4 2.45,350.8 2.0,351.5 0.7,357.2 0.45,156.0 1.41,163.7 1.73,165.9 1.74,164.1 1.17,165.7
0.34,190.5 0.63,328.3 1.57,339.3 2.29,340.7 2.45,345.6 2.04,344.2 0.99,348.6 0.25,159.7 1.35,160.7
1.87,160.9 1.97,163.5 1.43,155.3 0.75,147.5 0.38,357.2 1.38,347.0 2.21,347.4 2.53,345.4 2.3,346.6
1.6,352.8 0.31,17.6 0.9,155.9 1.71,160.9 2.0,160.8 1.65,163.3 0.99,162.0 0.11,311.2 0.96,334.3
1.85,338.9 2.36,338.7 2.41,341.8 1.81,341.1 0.66,346.7 0.74,159.2 1.75,160.9
""")

THREE_HOURLY = every(3 * HOUR, """
0.54,239.5 1.59,350.1 0.43,47.5 0.87,171.5 0.44,288.2 2.14,346.2 0.86,18.2 1.2,163.5 0.8,186.3
1.49,341.5 0.96,12.5 0.91,161.3 0.51,209.0 1.89,341.2 1.41,358.1 1.1,159.4 1.11,173.2 1.09,346.2
1.63,358.2 0.81,156.9 0.94,178.9 1.4,333.2 2.05,349.2 0.78,153.9 1.38,169.2 0.61,337.3 2.08,353.3
0.6,154.9 1.26,172.1 0.85,330.5 2.42,346.3 0.3,126.9 1.7,166.1 0.26,357.4 2.33,349.9 0.24,66.8
1.62,168.1 0.26,325.5 2.41,343.8 0.32,356.1 1.88,161.5 0.19,145.0 2.37,347.3 0.86,355.1 1.79,164.3
0.4,172.3 2.4,339.7 1.1,347.3 1.87,163.5 0.63,149.5 2.1,346.1 1.57,351.4 1.75,161.0 0.95,166.5
1.93,339.5 1.73,341.4 1.71,160.9 1.2,155.7 1.78,344.0 2.24,345.2 1.38,159.4 1.53,162.6 1.27,339.9
2.17,340.2 1.07,162.7 1.62,153.4 1.3,344.3 2.63,343.8 0.64,146.5 1.91,158.9 0.62,332.5 2.24,334.8
0.36,154.0 2.03,155.4 0.8,345.0 2.74,340.3 0.5,9.2 2.03,154.6 0.03,357.3 2.02,334.0 0.6,343.0
2.02,154.9 0.15,44.2 2.4,337.6 1.42,349.9 1.73,150.8 0.79,160.1 1.62,329.2 1.28,343.0 1.62,150.2
0.76,157.3 1.86,335.0 2.09,344.4 1.12,136.8 1.39,157.7 0.89,320.6 1.62,340.5 0.72,128.3 1.29,149.5
1.11,328.7 2.37,341.0 0.57,51.3 1.59,153.4 0.26,235.8 1.63,333.8 0.58,24.7 1.53,152.6 0.38,265.7
2.16,335.4 1.35,0.4 1.52,146.2 0.89,182.9 1.19,326.2 1.48,0.6 1.03,137.2 0.82,178.4 1.45,330.6
2.2,351.0 0.88,131.6 1.47,169.3 0.57,296.1 1.92,350.7 0.59,100.1 1.42,167.0 0.64,299.3 2.63,346.1
0.64,34.0 1.85,160.8 0.55,199.7 2.05,344.9 1.07,10.5 1.67,163.9 0.72,206.3 2.34,341.1 1.76,358.9
1.69,161.7 1.47,176.0 1.76,342.5 2.2,356.8 1.46,151.1 1.63,174.8 1.56,334.8 2.66,349.7 1.21,151.2
2.11,165.9 0.91,332.3 3.0,352.9 0.79,135.2 2.22,169.1 0.74,314.6 3.23,346.2 0.28,114.1 2.63,164.7
0.06,299.9 3.2,347.5 0.68,15.4 2.46,163.7 0.52,189.7 3.08,341.2 1.01,357.9 2.41,161.2 0.89,168.2
2.97,344.7 1.72,353.2 2.28,159.3 1.3,172.4 2.51,338.1 2.01,347.1 2.15,158.0 1.52,157.8 2.29,341.0
2.71,347.7 1.76,155.7 1.96,165.1 1.44,331.2 2.61,342.4 1.33,154.3 1.9,158.4 1.44,347.2 2.99,344.1
0.71,144.4 2.23,160.3 0.6,310.3 2.65,338.5 0.43,142.2 2.09,155.2 0.62,348.5 2.96,339.6 0.53,10.1
2.12,155.8 0.45,202.1 2.35,335.2 0.6,1.0 1.87,150.9 0.08,201.8 2.43,335.4 1.34,351.6 1.71,148.3
0.96,171.5 1.49,324.1 1.09,338.8 1.33,143.5 0.52,138.2 1.69,334.7 1.93,346.4 1.05,138.8 1.03,152.5
0.73,306.3 1.38,337.5 0.72,130.5 0.72,143.2 1.01,328.2 1.91,337.9 0.5,79.8 1.11,150.1 0.28,245.6
1.23,333.7 0.41,68.2 0.77,135.6 0.35,313.3 1.65,331.1 0.82,9.4 0.89,141.2 0.46,176.4 0.79,319.4
0.79,4.5 0.69,126.4 0.24,215.4 1.17,327.7 1.35,352.2 0.54,117.6 0.77,166.0 0.39,274.4
""")

TWICE_DAILY = every(12 * HOUR, """
0.54,239.5 0.42,282.3 0.8,195.7 0.6,212.4 1.06,172.4 0.85,178.1 1.34,167.1 1.25,173.3 1.67,163.9
1.59,170.0 1.84,163.4 1.78,164.8 1.86,163.4 1.7,161.3 1.72,163.0 1.33,158.2 1.12,157.8 0.65,137.5
0.28,145.2 0.53,6.0 0.5,349.7 1.45,346.5 1.29,338.5 2.16,344.4 1.7,337.4 2.29,339.0 1.66,334.1
2.07,333.0 1.21,324.5 1.5,326.6 0.55,293.5 0.65,303.3 0.73,196.5 0.72,195.6 1.46,173.8 1.58,173.9
2.14,168.3 2.2,166.4 2.56,163.7 2.54,164.7 2.54,159.7 2.32,160.5 2.07,158.7 1.59,156.0 1.28,153.7
0.78,138.9 0.25,126.4 0.52,20.4 0.59,353.7 1.35,352.8 1.09,343.5 1.86,345.4 1.39,338.6 1.92,337.9
1.28,333.4 1.64,332.6 0.75,319.9 1.04,321.5 0.38,269.5 0.61,296.1 0.48,202.1
""")
