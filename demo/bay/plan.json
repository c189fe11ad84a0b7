{
  "bay": {
    "width": 1200,
    "height": 1800
  },
  "last_week": [
    {
      "fitting": {
        "level": 100,
        "depth": 450,
        "max_kilograms": 80
      },
      "blocks": [
        {
          "code": "1001",
          "facings": 2
        },
        {
          "code": "1002",
          "facings": 1
        },
        {
          "code": "1003",
          "facings": 2
        },
        {
          "code": "1004",
          "facings": 2
        }
      ]
    },
    {
      "fitting": {
        "level": 500,
        "depth": 450,
        "max_kilograms": 80
      },
      "blocks": [
        {
          "code": "1005",
          "facings": 2
        },
        {
          "code": "2001",
          "facings": 2
        },
        {
          "code": "2002",
          "facings": 2
        },
        {
          "code": "2003",
          "facings": 2
        },
        {
          "code": "2004",
          "facings": 3
        }
      ]
    },
    {
      "fitting": {
        "level": 850,
        "depth": 450,
        "max_kilograms": 80
      },
      "blocks": [
        {
          "code": "3001",
          "facings": 3
        },
        {
          "code": "3002",
          "facings": 3
        },
        {
          "code": "3003",
          "facings": 3
        },
        {
          "code": "3004",
          "facings": 2
        },
        {
          "code": "3005",
          "facings": 3
        }
      ]
    },
    {
      "fitting": {
        "level": 1200,
        "depth": 450,
        "max_kilograms": 80
      },
      "blocks": [
        {
          "code": "4001",
          "facings": 1
        },
        {
          "code": "4002",
          "facings": 2
        },
        {
          "code": "4003",
          "facings": 2
        },
        {
          "code": "4004",
          "facings": 3
        }
      ]
    },
    {
      "fitting": {
        "level": 1550,
        "depth": 450,
        "max_kilograms": 80
      },
      "blocks": [
        {
          "code": "5001",
          "facings": 3
        },
        {
          "code": "5002",
          "facings": 3
        },
        {
          "code": "5003",
          "facings": 3
        },
        {
          "code": "5004",
          "facings": 3
        }
      ]
    }
  ],
  "this_week": [
    {
      "fitting": {
        "level": 100,
        "depth": 450,
        "max_kilograms": 80
      },
      "blocks": [
        {
          "code": "1001",
          "facings": 2
        },
        {
          "code": "1002",
          "facings": 1
        },
        {
          "code": "1003",
          "facings": 2
        },
        {
          "code": "1004",
          "facings": 2
        }
      ]
    },
    {
      "fitting": {
        "level": 500,
        "depth": 450,
        "max_kilograms": 80
      },
      "blocks": [
        {
          "code": "1005",
          "facings": 2
        },
        {
          "code": "2001",
          "facings": 2
        },
        {
          "code": "2002",
          "facings": 2
        },
        {
          "code": "2003",
          "facings": 2
        },
        {
          "code": "2004",
          "facings": 3
        }
      ]
    },
    {
      "fitting": {
        "level": 850,
        "depth": 450,
        "max_kilograms": 80
      },
      "blocks": [
        {
          "code": "3001",
          "facings": 3
        },
        {
          "code": "3002",
          "facings": 3
        },
        {
          "code": "3003",
          "facings": 3
        },
        {
          "code": "3004",
          "facings": 2
        },
        {
          "code": "3005",
          "facings": 3
        }
      ]
    },
    {
      "fitting": {
        "level": 1200,
        "depth": 450,
        "max_kilograms": 80
      },
      "blocks": [
        {
          "code": "4001",
          "facings": 1
        },
        {
          "code": "4002",
          "facings": 2
        },
        {
          "code": "4003",
          "facings": 2
        },
        {
          "code": "4004",
          "facings": 3
        }
      ]
    },
    {
      "fitting": {
        "level": 1575,
        "depth": 450,
        "max_kilograms": 80
      },
      "blocks": [
        {
          "code": "5001",
          "facings": 3
        },
        {
          "code": "5002",
          "facings": 3
        },
        {
          "code": "5003",
          "facings": 3
        },
        {
          "code": "5004",
          "facings": 2
        },
        {
          "code": "5005",
          "facings": 1
        }
      ]
    }
  ]
}
